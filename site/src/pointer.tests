import test_tabs { BrowserTab, css, wait }
import ./helpers {
  Pointer, amounts, charm_at, drag, hold, open_toy, picture, place_of_glass, star_tip,
}

with test_tabs

test "an end draws from the glass that it's dragged into, and only under the surface" {
  set_time_limit(3m)
  tab = open_toy()
  wait(1s)

  // What has risen in the end drains back first, or it would be carried across.
  drag(tab, charm_at((140.0, 336.0)), charm_at((140.0, 190.0)))
  expect amounts(tab)[0] == 420
  drag(tab, charm_at((140.0, 190.0)), charm_at((760.0, 540.0)))
  hold(tab, "k", 2s)
  expect amounts(tab)[2] == 240
  wait(2s)
  drag(tab, charm_at((760.0, 540.0)), charm_at((760.0, 650.0)))
  hold(tab, "k", 1s)
  expect amounts(tab)[2] < 200 and amounts(tab)[1] == 240
}

test "a glass is lifted from wherever it's held, and books pile up under it" {
  tab = open_toy()
  books = tab.count(css(".book"))
  drag(tab, (540.0, 560.0), (440.0, 460.0))
  expect place_of_glass(tab, 2) == "translate(460 556)"
  expect tab.count(css(".book")) == books + 3
}

test "dragging the middle of the straw bends it, and dragging the wall doesn't" {
  tab = open_toy()
  wait(1s)
  shape = tab.attribute(css(".straw-shadow"), "d")
  drag(tab, (600.0, 420.0), (600.0, 50.0))
  expect tab.attribute(css(".straw-shadow"), "d") == shape
  drag(tab, (550.0, 142.0), (550.0, 400.0))
  expect tab.attribute(css(".straw-shadow"), "d") != shape
}

test "the arrow keys move what has the focus" {
  tab = open_toy()
  tab.focus(css("#glass-2"))
  for key in ["up", "up", "left"] { tab.press(key) }
  wait(1s)
  expect place_of_glass(tab, 2) == "translate(540 616)"

  tab.focus("The star end")
  for _ in 0..10 { tab.press("up") }
  wait(3s)
  expect amounts(tab)[0] == 420
}

test "the keyboard can bend the middle of the straw" {
  tab = open_toy()
  wait(1s)
  shape = tab.attribute(css(".straw-shadow"), "d")
  tab.focus("The heart end")
  for key in ["tab", "tab", "tab", "down", "down"] { tab.press(key) }
  wait(1s)
  expect tab.attribute(css(".straw-shadow"), "d") != shape
}

test "at each foot of the straw, there's a stop for Tab that the arrow keys move" {
  set_time_limit(3m)
  tab = open_toy(scene: "Snail")
  tab.focus("The heart end")
  for _ in 0..each(1..=7) { tab.press("tab") }
  grip = css(".stage :focus circle")
  expect tab.count(grip) == 1
  before = tab.attribute(grip, "cy")?.to_float() else panic("it has no height")
  for _ in 0..3 { tab.press("down") }
  wait(3s)
  after = tab.attribute(grip, "cy")?.to_float() else panic("it has no height")
  expect after.is_near(before + 60.0, 2.0)
}

test "a glass that an arrow key has pushed against its neighbor comes straight back" {
  tab = open_toy()
  tab.focus(css("#glass-3"))
  for _ in 0..10 { tab.press("left") }
  wait(300ms)
  tab.press("right")
  wait(1s)
  expect place_of_glass(tab, 3) == "translate(750 656)"
}

test "a second finger neither takes over a drag nor ends it" {
  tab = open_toy()
  tab.finger_down(picture, 560.0, 560.0)
  tab.finger_down(picture, 760.0, 560.0, finger: 2)
  tab.finger_move(picture, 760.0, 400.0, finger: 2)
  tab.finger_up(finger: 2)
  tab.finger_move(picture, 560.0, 500.0)
  wait(1s)
  expect place_of_glass(tab, 2) == "translate(560 596)"
  expect place_of_glass(tab, 3) == "translate(760 656)"

  tab.cancel_touch()
  drag(tab, (760.0, 560.0), (760.0, 500.0))
  expect place_of_glass(tab, 3) == "translate(760 596)"
}

test "another pointer that's canceled, as a resting palm is, doesn't end a drag" {
  tab = open_toy()
  tab.finger_down(picture, 560.0, 560.0)
  tab.fire_event(picture, "pointercancel")
  tab.finger_move(picture, 560.0, 500.0)
  wait(1s)
  expect place_of_glass(tab, 2) == "translate(560 596)"
}

test "a double click undoes the loop that it's on, or adds one where there's none" {
  tab = open_toy()
  (x, y, loops) = each((462.0, 250.0, 3), (550.0, 142.0, 5))
  tab.point_at(picture, x, y)
  tab.double_click(picture)
  for _ in 0..loops { tab.click("Unloop") }
  expect not tab.is_visible("There's no loop that will come undone.")
  tab.click("Unloop")
  expect tab.is_visible("There's no loop that will come undone.")
}

test "Enter on the straw does as a double click does" {
  tab = open_toy()
  (feet, loops) = each((2, 3), (4, 5))
  tab.press_in("The straw, {feet} feet from the star", "enter")
  for _ in 0..loops { tab.click("Unloop") }
  expect not tab.is_visible("There's no loop that will come undone.")
  tab.click("Unloop")
  expect tab.is_visible("There's no loop that will come undone.")
}

test "the middle of a seesaw's glass lifts the glass, and its star lifts the end out" {
  set_time_limit(3m)
  with_a = each(Pointer.all)
  tab = open_toy(scene: "Seesaw")
  if with_a == :finger { tab.resize(390, 800) }
  drag(tab, (170.0, 462.0), (170.0, 362.0), with_a: with_a)
  expect place_of_glass(tab, 1) == "translate(170 442)"
  for key in ["s", "k"] {
    hold(tab, key, 1s)
    expect tab.has_text(css(".caption"), "It's under the lemonade!")
  }

  expect amounts(tab)[2] > 110
  drag(tab, charm_at((170.0, 440.0)), charm_at((170.0, 240.0)), with_a: with_a)
  expect place_of_glass(tab, 1) == "translate(170 442)" and star_tip(tab).1.is_near(240.0, 2.0)
}

test "an arrow key after lifting a glass by the tape of its end moves the glass" {
  tab = open_toy(scene: "Seesaw")
  drag(tab, (172.0, 518.0), (172.0, 468.0))
  tab.press("up")
  wait(1s)
  expect place_of_glass(tab, 1) == "translate(170 472)"
}

test "the stand's cup can be lifted by its handle, and an arrow key then moves it" {
  tab = open_toy(scene: "Stand")
  drag(tab, (850.0, 540.0), (850.0, 440.0))
  tab.press("up")
  wait(1s)
  expect place_of_glass(tab, 4) == "translate(760 536)"
}
