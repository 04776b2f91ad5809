// Slips that a child makes at the Stand, played on the page. She breathes at the heart.
import test_tabs { BrowserTab, css, wait }
import ./helpers {
  amounts, charm_at, drag, drawn_straw, hold, lead, tally, open_toy, order, says, star_tip,
}

with test_tabs

// Takes the heart's charm down into the blue as far as `y`, and back.
fn wet_the_heart(tab: BrowserTab, y: F64) {
  lead(tab, [(838.0, 191.0), (478.0, y), (838.0, 191.0)], 1s)
  tab.pointer_up()
}

test "a gentle Sip goes on filling the straw behind one stray drop" {
  set_time_limit(3m)
  tab = open_toy(scene: "Stand")
  wet_the_heart(tab, 480.0)
  expect tally(tab).straw == 1
  tab.press("l")
  drag(tab, (120.0, 350.0), (120.0, 580.0))
  before = tally(tab).straw
  tab.key_down("k")
  wait(3s)
  expect 50 <= tally(tab).straw - before <= 70
  expect says(tab, "Keep sipping")
  tab.key_up("k")
  held = tally(tab).straw
  wait(2s)
  expect (tally(tab).straw - held).abs() <= 5

  tab.key_down("k")
  wait(12s)
  expect tally(tab).straw >= 194 and says(tab, "It has reached her lips")
}

test "a Sip at full strength fills the straw behind a stray slug" {
  set_time_limit(3m)
  tab = open_toy(scene: "Stand")
  wet_the_heart(tab, 590.0)
  expect 12 <= tally(tab).straw <= 16
  drag(tab, (120.0, 350.0), (120.0, 580.0))
  spilled = tally(tab).puddles
  tab.key_down("k")
  wait(8s)
  expect tally(tab).straw >= 194
  expect tally(tab).puddles == spilled and tally(tab).total == 1500
}

// The pink glass's floor is at 580.
fn rests_on_the_pink_floor(tab: BrowserTab) -> Bool {
  (x, y) = star_tip(tab)
  x.is_near(120.0, 2.0) and 576.0 <= y <= 580.0 and tally(tab).puddles == 0
}

test "the Down arrow stops the star at the bottom of the pink, and one Up lifts it" {
  set_time_limit(3m)
  tab = open_toy(scene: "Stand")
  tab.focus("The star end")
  for _ in 0..20 {
    tab.press("down")
    wait(400ms)
  }

  expect rests_on_the_pink_floor(tab)
  tab.press("l")
  before = tally(tab).straw
  hold(tab, "k", 3s)
  expect 50 <= tally(tab).straw - before <= 70
  tab.press("up")
  wait(500ms)
  expect star_tip(tab).1 < 565.0
}

test "a drag that goes too far stops the star at the bottom of the pink" {
  set_time_limit(3m)
  tab = open_toy(scene: "Stand")
  drag(tab, (120.0, 350.0), (120.0, 700.0))
  wait(2s)
  expect rests_on_the_pink_floor(tab)
}

test "the star can be brought round the side of the pink, to the front of its books" {
  set_time_limit(3m)
  tab = open_toy(scene: "Stand")
  lead(tab, [(120.0, 350.0), (215.0, 380.0), (215.0, 640.0), (120.0, 640.0)], 300ms)
  tab.pointer_up()
  wait(2s)
  (x, y) = star_tip(tab)
  expect x.is_near(120.0, 2.0) and y.is_near(640.0, 2.0) and amounts(tab)[0] == 500
}

test "a double-click on Sold out sends only one customer away" {
  tab = open_toy(scene: "Stand")
  tab.double_click("Sold out")
  expect order(tab) == ["60 blue"] and tab.is_visible("3 more waiting")
  wait(1s)
  tab.click("Sold out")
  expect order(tab) == ["120 green"]
}

test "an end that crosses the cup's side pours in front of it, until she lets go of the straw" {
  set_time_limit(5m)
  tab = open_toy(scene: "Stand")
  tab.press("l")
  drag(tab, (120.0, 350.0), (120.0, 570.0))
  hold(tab, "k", 5s)

  route = [(120.0, 570.0), (120.0, 380.0), (660.0, 380.0), (660.0, 580.0)]
  lead(tab, route.map(charm_at), 700ms)
  tab.pointer_up()
  wait(1500ms)

  held = drawn_straw(tab)[6]
  lead(tab, [(held.x, held.y), (held.x + 100.0, held.y)], 1s)
  spilled = tally(tab).puddles
  hold(tab, "j", 2s)

  // What's drawn later covers what was drawn earlier.
  drops = tab.count(css(".drop"))
  expect drops > 0 and tab.count(css("#glass-4 ~ g > .drop")) == drops
  wait(500ms)
  expect amounts(tab)[3] == 0 and tally(tab).puddles >= spilled + 25

  tab.pointer_up()
  wait(2s)
  hold(tab, "j", 2s)
  expect amounts(tab)[3] >= 30
}

// Whether a drop is left on the brink depends on the timing. The second of these leaves one.
test "a last drop settles when the star is at the very bottom of the empty cup" {
  set_time_limit(5m)
  (soaking, step_time) = each((9s, 100ms), (9300ms, 90ms))
  tab = open_toy(scene: "Stand")
  lead(tab, [(120.0, 350.0), (120.0, 565.0)], 0s)
  tab.pointer_up()
  wait(soaking)
  tab.press("l")
  route = List.filled_by(6, step => (120.0 + 128.0 * F64(step), 565.0 + 18.2 * F64(step)))
  tab.set_frame_rate(60)
  lead(tab, route.map(charm_at), step_time)
  tab.pointer_up()
  tab.set_frame_rate(10)
  wait(10s)
  expect star_tip(tab).0.is_near(760.0, 2.0)
  counts = (amounts(tab), tally(tab))
  for _ in 0..200 {
    wait(300ms)
    expect (amounts(tab), tally(tab)) == counts
  }
}
