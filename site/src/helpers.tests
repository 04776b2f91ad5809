// Steps and questions that the page's tests share.
import test_tabs { BrowserTab, css, open_tab, wait }
import ./rules/room { Point, point }

// The toy acts the same at any frame rate, and fewer frames make quicker tests.
pub fn open_toy(scene: Str = "Siphon") -> BrowserTab {
  tab = open_tab("/")
  tab.set_frame_rate(10)
  tab.click(scene)
  tab
}

pub fn hold(tab: BrowserTab, key: Str, time: Duration) {
  tab.key_down(key)
  wait(time)
  tab.key_up(key)
}

// The number on each glass, from the left.
pub fn amounts(tab: BrowserTab) -> List<Int> { tab.texts(css(".amount")).map(number_in) }

fn number_in(text: Str) -> Int { text.to_int() else panic("that isn't a number") }

// What the tally shows. Only the Stand has `served` and `bucket`.
pub data Counts {
  glasses: Int,
  straw: Int,
  falling: Int = 0,
  puddles: Int = 0,
  served: Int? = none,
  bucket: Int? = none,
  total: Int,
}

// Each figure is found by its label.
pub fn tally(tab: BrowserTab) -> Counts {
  rows = tab.texts(css(".tally div"))
  Counts {
    glasses: figure(rows, "In glasses"),
    straw: figure(rows, "In the straw"),
    falling: figure(rows, "Falling"),
    puddles: figure(rows, "In puddles"),
    served: figure_if_shown(rows, "Served"),
    bucket: figure_if_shown(rows, "In the bucket"),
    total: figure(rows, "All together"),
  }
}

fn figure(rows: [Text], label: Str) -> Int {
  figure_if_shown(rows, label) else panic("the tally lacks a row")
}

fn figure_if_shown(rows: [Text], label: Str) -> Int? {
  rows.filter_map(row => number_in(try row.strip_prefix("{label} "))).first()
}

pub fn order(tab: BrowserTab) -> List<Text> { tab.texts(css(".order b")) }
pub fn says(tab: BrowserTab, words: Str) -> Bool { tab.has_text(css(".caption"), words) }

pub fn is_pressed(tab: BrowserTab, button: Str) -> Bool {
  tab.attribute(button, "aria-pressed") == "true"
}

pub const sip_button = "Sip from the heart end"
pub const picture = css(".stage")

// A place in the picture, across and down.
pub type Place = (F64, F64)
pub type Pointer = mouse | finger

// Presses at the first place and moves through the rest, with a pause at each. She doesn't let go.
pub fn lead(tab: BrowserTab, route: [Place], pause: Duration, with_a: Pointer = :mouse) {
  (start_x, start_y) = route[0]
  if with_a == :finger {
    tab.finger_down(picture, start_x, start_y)
  } else {
    tab.point_at(picture, start_x, start_y)
    tab.pointer_down()
  }

  for (x, y) in route[1..] {
    if with_a == :finger { tab.finger_move(picture, x, y) } else { tab.point_at(picture, x, y) }
    if pause > 0s { wait(pause) }
  }
}

// Leads in one move, lets go, and waits for what she held to get there.
pub fn drag(tab: BrowserTab, from: Place, to: Place, with_a: Pointer = :mouse) {
  lead(tab, [from, to], 0s, with_a: with_a)
  if with_a == :finger { tab.finger_up() } else { tab.pointer_up() }
  wait(1500ms)
}

// Where the charm is, for an end that points down. In a glass, she has to take the end by that.
pub fn charm_at(tip: Place) -> Place { (tip.0 - 31.0, tip.1 - 22.0) }

// Drags the star by its charm, until its tip is here.
pub fn move_star(tab: BrowserTab, x: F64, y: F64) {
  drag(tab, charm_at(star_tip(tab)), charm_at((x, y)))
}

// The glasses are numbered from 1.
pub fn place_of_glass(tab: BrowserTab, number: Int) -> Text? {
  tab.attribute(css("#glass-{number} > g:first-child"), "transform")
}

// The points that the straw is drawn through, from the star end.
pub fn drawn_straw(tab: BrowserTab) -> List<Point> {
  path = tab.attribute(css(".straw-shadow"), "d") else panic("there's no straw")
  path[1..].split('Q').list().map(curve => {
    [.., x, y] =
      curve.words().list().filter_map(it => it.to_float()) else panic("that isn't a point")
    point(x, y)
  })
}

pub fn star_tip(tab: BrowserTab) -> Place {
  tip = drawn_straw(tab)[0]
  (tip.x, tip.y)
}
