// A glass's floor stops an end, played on the page at the Stand.
import test_tabs { BrowserTab, wait }
import ./helpers { amounts, drag, drawn_straw, hold, lead, open_toy, star_tip, tally }
import ./rules/room

with test_tabs

// The pink glass's floor is at 580.
fn rests_on_the_pink_floor(tab: BrowserTab) -> Bool {
  (x, y) = star_tip(tab)
  x.is_near(120.0, 2.0) and 576.0 <= y <= 580.0 and tally(tab).puddles == 0
}

test "the Down arrow stops the star at the bottom of the pink, and one Up lifts it" {
  set_time_limit(3m)
  tab = open_toy(scene: "Stand")
  tab.focus("The star end")
  for _ in 0..20 {
    tab.press("down")
    wait(400ms)
  }

  expect rests_on_the_pink_floor(tab)
  tab.press("l")
  before = tally(tab).straw
  hold(tab, "k", 3s)
  expect 50 <= tally(tab).straw - before <= 70
  tab.press("up")
  wait(500ms)
  expect star_tip(tab).1 < 565.0
}

test "a drag that goes too far stops the star at the bottom of the pink" {
  set_time_limit(3m)
  tab = open_toy(scene: "Stand")
  drag(tab, (120.0, 350.0), (120.0, 700.0))
  wait(2s)
  expect rests_on_the_pink_floor(tab)
}

test "the star can be brought round the side of the pink, to the front of its books" {
  set_time_limit(3m)
  tab = open_toy(scene: "Stand")
  lead(tab, [(120.0, 350.0), (215.0, 380.0), (215.0, 640.0), (120.0, 640.0)], 300ms)
  tab.pointer_up()
  wait(2s)
  (x, y) = star_tip(tab)
  expect x.is_near(120.0, 2.0) and y.is_near(640.0, 2.0) and amounts(tab)[0] == 500
}

test "a slanting drag leaves the star on the pink's floor, unless it goes out past the side" {
  set_time_limit(3m)
  (aim, stays_in) = each((170.0, true), (230.0, false))
  tab = open_toy(scene: "Stand")
  lead(tab, [(120.0, 350.0), (120.0, 500.0), (aim, 700.0)], 500ms)
  tab.pointer_up()
  wait(2s)
  (x, y) = star_tip(tab)
  if stays_in {
    expect 160.0 <= x <= 178.0 and 576.0 <= y <= 580.0 and tally(tab).puddles == 0
  } else {
    expect x.is_near(230.0, 2.0) and y.is_near(room.bottom_right.y, 2.0)
  }
}

test "the blue's floor stops the heart too, and she can sip from there" {
  set_time_limit(3m)
  tab = open_toy(scene: "Stand")
  lead(tab, [(838.0, 191.0), (478.0, 300.0), (478.0, 719.0)], 500ms)
  tab.pointer_up()
  wait(2s)
  tip = drawn_straw(tab).last() else panic("there's no straw")
  expect tip.x.is_near(500.0, 2.0) and 576.0 <= tip.y <= 580.0 and tally(tab).puddles == 0

  tab.press("d")
  (before, blue) = (tally(tab).straw, amounts(tab)[2])
  hold(tab, "s", 3s)
  gained = tally(tab).straw - before
  expect 50 <= gained <= 70 and amounts(tab) == [500, 500, blue - gained, 0]
}
