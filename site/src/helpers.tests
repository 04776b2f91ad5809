// Steps and questions that the page's tests share.
import test_tabs { BrowserTab, css, open_tab, wait }

// The toy acts the same at any frame rate, and fewer frames make quicker tests.
pub fn open_toy(scene: Str = "Siphon") -> BrowserTab {
  tab = open_tab("/")
  tab.set_frame_rate(10)
  tab.click(scene)
  tab
}

pub fn hold(tab: BrowserTab, key: Str, time: Duration) {
  tab.key_down(key)
  wait(time)
  tab.key_up(key)
}

// The number on each glass, from the left.
pub fn amounts(tab: BrowserTab) -> List<Int> { numbers(tab, ".amount") }

pub fn numbers(tab: BrowserTab, selector: Str) -> List<Int> {
  tab.texts(css(selector)).map(text => text.to_int() else panic("that isn't a number"))
}

pub const picture = css(".stage")

pub fn drag(tab: BrowserTab, from: (F64, F64), to: (F64, F64)) {
  tab.point_at(picture, from.0, from.1)
  tab.pointer_down()
  tab.point_at(picture, to.0, to.1)
  tab.pointer_up()
  wait(1500ms)
}

// The glasses are numbered from 1.
pub fn place_of_glass(tab: BrowserTab, number: Int) -> Text? {
  tab.attribute(css("#glass-{number} > g"), "transform")
}

// Where the drawing of the straw begins.
pub fn star_tip(tab: BrowserTab) -> (F64, F64) {
  path = tab.attribute(css(".straw-shadow"), "d") else panic("there's no straw")
  [x, y] = path[1..].cut('Q').0.words().list().filter_map(it => it.to_float())
    else panic("that isn't a point")
  (x, y)
}
