// These read the drawing back.
import test_tabs { BoundingBox, BrowserTab, css, wait }
import ./helpers { amounts, charm_at, drag, drawn_straw, hold, lead, open_toy, tally }

with test_tabs

const pink = "rgb(255 84 142)"
const yellow = "rgb(255 212 40)"
const blue = "rgb(40 164 250)"

// How far left each piece of one color is drawn.
fn places_of(tab: BrowserTab, color: Str) -> List<(F64, Text)> {
  tab.bounding_boxes(css(".slug[stroke='{color}']")).map(box => (box.x, "{color}"))
}

test "slugs and glasses are drawn in their own colors, and in order" {
  tab = open_toy(scene: "Chase")
  pieces = [pink, yellow, blue].flat_map(color => places_of(tab, color)).sorted()
  expect pieces.chunks_by(it => it.1).map(run => run[0].1) == [pink, yellow, blue, pink, yellow]
  for i, color in [pink, yellow, blue] {
    expect tab.count(css("#glass-{i + 1} rect[fill='{color}']")) == 1
  }
}

test "a full straw can be seen to flow" {
  tab = open_toy()
  expect tab.count(css(".pulp[d='']")) > 15
  hold(tab, "k", 4s)
  expect tab.count(css(".pulp[d='']")) == 0
  first_pulp = css(".straw-shadow + .straw-body + .slug + .pulp")
  before = tab.attribute(first_pulp, "d")
  wait(1s)
  expect tab.attribute(first_pulp, "d") != before
}

test "falling drops and puddles are drawn in their own colors" {
  tab = open_toy(scene: "Lucky bend")
  tab.focus("The star end")
  for _ in 0..10 { tab.press("up") }
  wait(500ms)
  hold(tab, "a", 3s)
  drops = tab.count(css(".drop"))
  expect drops > 0 and tab.count(css(".drop[stroke='{blue}']")) == drops
  puddles = tab.count(css(".puddle"))
  expect puddles > 0 and tab.count(css(".puddle[fill='{blue}']")) == puddles
}

// What's drawn later covers what was drawn earlier.
const straw_behind_glass = css(".straw-body:has(~ #glass-1)")
const straw_in_front = css("#glass-1 ~ .straw-body:not(:has(~ [id^='glass-']))")

// An upright piece's own box has no width, and so would overlap nothing.
fn pieces_of(tab: BrowserTab, straw: Str) -> List<BoundingBox> {
  tab.bounding_boxes(straw).map(it => BoundingBox { ..it, width: max(it.width, 1.0) })
}

test "the middle of the straw passes in front of a glass" {
  tab = open_toy(scene: "Snail")
  drag(tab, (600.0, 410.0), (600.0, 620.0))
  expect tab.count(straw_behind_glass) == 0
  glass = tab.bounding_box(css("#glass-3"))
  expect pieces_of(tab, straw_in_front).any(it => it.overlaps(glass))
  expect tab.bounding_box(css("#glass-5 ~ .straw-backing")).overlaps(glass)
}

test "the only straw that's drawn behind a glass is an end that has come over its rim" {
  set_time_limit(3m)
  (scene, star_glass, heart_glass) =
    each(("Siphon", some(1), none), ("Seesaw", some(1), some(3)), ("Chase", none, some(3)))

  tab = open_toy(scene: scene)
  if scene == "Chase" { drag(tab, (1055.0, 398.0), (630.0, 600.0)) }
  holders = [star_glass, heart_glass].filter_map(it => tab.bounding_box(css("#glass-{try it}")))
  behind = pieces_of(tab, straw_behind_glass)
  expect behind.all(piece => holders.any(it => piece.overlaps(it) and piece.y > it.y - 20.0))
  expect holders.all(it => behind.any(piece => piece.overlaps(it)))
  for piece in pieces_of(tab, straw_in_front) {
    expect not holders.any(it => piece.overlaps(it) and piece.y + piece.height > it.y + 20.0)
  }
}

test "an end that crosses the cup's side pours in front of it, until she lets go of the straw" {
  set_time_limit(5m)
  tab = open_toy(scene: "Stand")
  tab.press("l")
  drag(tab, (120.0, 350.0), (120.0, 570.0))
  hold(tab, "k", 5s)

  route = [(120.0, 570.0), (120.0, 380.0), (660.0, 380.0), (660.0, 580.0)]
  lead(tab, route.map(charm_at), 700ms)
  tab.pointer_up()
  wait(1500ms)

  held = drawn_straw(tab)[6]
  lead(tab, [(held.x, held.y), (held.x + 100.0, held.y)], 1s)
  spilled = tally(tab).puddles
  hold(tab, "j", 2s)

  // What's drawn later covers what was drawn earlier.
  drops = tab.count(css(".drop"))
  expect drops > 0 and tab.count(css("#glass-4 ~ g > .drop")) == drops
  wait(500ms)
  expect amounts(tab)[3] == 0 and tally(tab).puddles >= spilled + 25

  tab.pointer_up()
  wait(2s)
  hold(tab, "j", 2s)
  expect amounts(tab)[3] >= 30
}

test "only the stand has a cup, with a line where 100 drops of pink will come to" {
  tab = open_toy(scene: "Stand")
  expect tab.name_of(css("#glass-4")) == "The cup, empty"
  expect tab.texts(css("#glass-4 .cup-name")) == ["CUP"]
  expect tab.attribute(css("#glass-4 .order-line"), "d") == "M-58 -35H58"
  expect tab.attribute(css(".order-arrows"), "fill") == pink
  tab.click("Chase")
  expect tab.name_of(css("#glass-4")) == "Glass 4, empty"
  expect tab.count(css(".cup-name, .order-line")) == 0
}
