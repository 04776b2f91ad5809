import test_tabs { css, wait }
import ./helpers { amounts, drag, hold, open_toy, picture, star_tip }

with test_tabs

test "the straw follows a drawn line, and dips into the glass where it starts" {
  tab = open_toy()
  tab.click("Draw")
  tab.point_at(picture, 760.0, 640.0)
  tab.pointer_down()
  tab.point_at(picture, 760.0, 300.0)
  tab.point_at(picture, 300.0, 100.0)
  expect tab.attribute(css(".pencil-line"), "points") == "760 640 760 300 300 100"
  tab.pointer_up()
  wait(2s)
  expect star_tip(tab).0.is_near(760.0, 1.0) and amounts(tab)[2] < 240
  expect tab.count(css(".pencil-line")) == 0 and tab.attribute("Draw", "aria-pressed") == "false"
}

test "a line from the very bottom of one glass to that of another dips into both" {
  tab = open_toy()
  tab.click("Draw")
  tab.point_at(picture, 760.0, 662.0)
  tab.pointer_down()
  for (x, y) in [(760.0, 200.0), (560.0, 200.0), (560.0, 662.0)] { tab.point_at(picture, x, y) }
  tab.pointer_up()
  wait(3s)
  for key in ["s", "k"] {
    hold(tab, key, 300ms)
    expect tab.has_text(css(".caption"), "It's under the lemonade!")
  }
}

test "a slip of the pencil changes nothing, and Escape puts it down" {
  tab = open_toy()
  tab.click("Draw")
  drag(tab, (500.0, 400.0), (520.0, 400.0))
  expect tab.is_visible("Draw a longer line.") and tab.attribute("Draw", "aria-pressed") == "true"

  tab.pointer_down()
  tab.point_at(picture, 900.0, 100.0)
  tab.press("escape")
  tab.pointer_up()
  wait(1s)
  expect star_tip(tab).0.is_near(140.0, 1.0) and tab.attribute("Draw", "aria-pressed") == "false"
}
