// Sipping from a glass, played on the page at the Stand. She sips at the heart.
import test_tabs { BrowserTab, wait }
import ./helpers { drag, lead, open_toy, says, tally }

with test_tabs

// Takes the heart's charm down into the blue as far as `y`, and back.
fn wet_the_heart(tab: BrowserTab, y: F64) {
  lead(tab, [(838.0, 191.0), (478.0, y), (838.0, 191.0)], 1s)
  tab.pointer_up()
}

test "a gentle Sip goes on filling the straw behind one stray drop" {
  set_time_limit(3m)
  tab = open_toy(scene: "Stand")
  wet_the_heart(tab, 480.0)
  expect tally(tab).straw == 1
  tab.press("l")
  drag(tab, (120.0, 350.0), (120.0, 580.0))
  before = tally(tab).straw
  tab.key_down("k")
  wait(3s)
  expect 50 <= tally(tab).straw - before <= 70
  expect says(tab, "Keep sipping")
  tab.key_up("k")
  held = tally(tab).straw
  wait(2s)
  expect (tally(tab).straw - held).abs() <= 5

  tab.key_down("k")
  wait(12s)
  expect tally(tab).straw >= 194 and says(tab, "It has reached her lips")
}

test "a Sip at full strength fills the straw behind a stray slug" {
  set_time_limit(3m)
  tab = open_toy(scene: "Stand")
  wet_the_heart(tab, 590.0)
  expect 12 <= tally(tab).straw <= 16
  drag(tab, (120.0, 350.0), (120.0, 580.0))
  spilled = tally(tab).puddles
  tab.key_down("k")
  wait(8s)
  expect tally(tab).straw >= 194
  expect tally(tab).puddles == spilled and tally(tab).total == 1500
}
