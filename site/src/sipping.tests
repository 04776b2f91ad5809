// Sipping from a glass, played on the page at the Stand. She sips at the heart.
import test_tabs { BrowserTab, wait }
import ./helpers { amounts, drag, is_pressed, lead, open_toy, says, sip_button, tally }

with test_tabs

// Her thumb is on the heart, and the star has been pushed to the bottom of the pink.
fn ready_to_sip_gently() -> BrowserTab {
  tab = open_toy(scene: "Stand")
  tab.press("l")
  drag(tab, (120.0, 350.0), (120.0, 580.0))
  tab
}

test "a screen reader's click sips for half a second" {
  set_time_limit(3m)
  tab = ready_to_sip_gently()
  before = tally(tab).straw

  // A click's detail is its count of presses.
  tab.fire_event(sip_button, "click", detail: "0")
  wait(2s)
  expect 9 <= tally(tab).straw - before <= 11
}

test "hiding the tab lets go of Sip, and no count changes" {
  set_time_limit(3m)
  tab = ready_to_sip_gently()
  tab.key_down("k")
  wait(1s)
  expect is_pressed(tab, sip_button)
  tab.hide()
  counts = (amounts(tab), tally(tab))
  wait(10s)
  tab.show()
  wait(3s)
  expect tab.attribute(sip_button, "aria-pressed") == "false"
  expect (amounts(tab), tally(tab)) == counts
}

// Takes the heart's charm down into the blue as far as `y`, and back.
fn wet_the_heart(tab: BrowserTab, y: F64) {
  lead(tab, [(838.0, 191.0), (478.0, y), (838.0, 191.0)], 1s)
  tab.pointer_up()
}

test "a gentle Sip goes on filling the straw behind one stray drop" {
  set_time_limit(3m)
  tab = open_toy(scene: "Stand")
  wet_the_heart(tab, 480.0)
  expect tally(tab).straw == 1
  tab.press("l")
  drag(tab, (120.0, 350.0), (120.0, 580.0))
  before = tally(tab).straw
  tab.key_down("k")
  wait(3s)
  expect 50 <= tally(tab).straw - before <= 70
  expect says(tab, "Keep sipping")
  tab.key_up("k")
  held = tally(tab).straw
  wait(2s)
  expect (tally(tab).straw - held).abs() <= 5

  tab.key_down("k")
  wait(12s)
  expect tally(tab).straw >= 194 and says(tab, "It has reached her lips")
}

test "a Sip at full strength fills the straw behind a stray slug" {
  set_time_limit(3m)
  tab = open_toy(scene: "Stand")
  wet_the_heart(tab, 590.0)
  expect 12 <= tally(tab).straw <= 16
  drag(tab, (120.0, 350.0), (120.0, 580.0))
  spilled = tally(tab).puddles
  tab.key_down("k")
  wait(8s)
  expect tally(tab).straw >= 194
  expect tally(tab).puddles == spilled and tally(tab).total == 1500
}
