import test_tabs { css, wait }
import ./helpers { amounts, drag, hold, open_toy, picture, place_of_glass, says, tally }
import ./rules/scenes { Scene }

with test_tabs

test "the siphon has four glasses, each drawn as full as it is" {
  tab = open_toy()
  expect tab.texts(css(".amount"))[1..] == ["240", "240", "0"]
  expect tab.count(css(`.drink rect[height="77"]`)) == 2
  expect tab.count(css(`.drink rect[height="0"]`)) == 1
}

test "the README's example starts a siphon, with the counts that it gives" {
  set_time_limit(3m)
  tab = open_toy(scene: "Siphon")
  wait(each(1s, 5s))
  expect 405 <= amounts(tab)[0] <= 415 and amounts(tab)[1..] == [240, 240, 0]
  tab.key_down("k")
  wait(4s)
  expect tally(tab).straw == 201 and tally(tab).total == 900 and says(tab, "Let go!")
  tab.key_up("k")
  wait(20s)
  expect amounts(tab) == [0, 240, 240, 420] and tally(tab).total == 900
  expect tab.texts(css(".done summary")) == ["Siphon a glass dry"]
}

test "Start over lays the same table again, and takes her thumb away" {
  tab = open_toy()
  hold(tab, "k", 4s)
  wait(2s)
  tab.press("l")
  expect amounts(tab)[3] > 0
  tab.click("Start over")
  wait(1s)
  expect amounts(tab)[1..] == [240, 240, 0] and tab.count(css(".thumb")) == 0
}

test "changing the scene in the middle of a drag drops the drag" {
  tab = open_toy(scene: "Snail")
  tab.point_at(picture, 1050.0, 600.0)
  tab.pointer_down()
  tab.press_in("Snail", "left")
  tab.point_at(picture, 1050.0, 300.0)
  wait(1s)
  expect amounts(tab).size == 3 and place_of_glass(tab, 3) == "translate(1030 542)"
}

test "an arrow key after dragging a glass moves it, and doesn't change the scene" {
  tab = open_toy()
  drag(tab, (560.0, 620.0), (460.0, 520.0))
  tab.press("left")
  wait(1s)
  expect place_of_glass(tab, 2) == "translate(440 556)"
}

test "a press on any kind of thing in the picture takes the focus off the last button" {
  set_time_limit(3m)
  tab = open_toy()
  spots = [
    (600.0, 420.0),  // the wall
    (140.0, 500.0),  // books
    (550.0, 142.0),  // the straw
    (560.0, 620.0),  // a drink
    (760.0, 684.0),  // a glass's number
    (110.0, 315.0),  // a charm
  ]

  for (x, y) in spots {
    tab.focus("Start over")
    tab.point_at(picture, x, y)
    tab.pointer_down()
    expect not tab.is_focused("Start over")
    tab.pointer_up()
  }
}

test "the picture and every button fit on one screen" {
  tab = open_toy()
  for (width, height) in [
    (360, 740), (844, 390), (768, 1024), (1024, 768), (1366, 650), (1920, 1080),
  ] {
    tab.resize(width, height)
    expect tab.bounding_boxes(css(".stage, .controls")).all(it => it.y + it.height <= F64(height))
    expect not tab.overflows_horizontally(css("html, h1, .pad, .pad button"))
  }
}

test "nothing breaks when things are pressed at random" {
  set_time_limit(5m)
  open_toy(scene: "Chase").run_random_steps(40)
}

// Stet's look draws a box round what this matches.
const boxed_toy = css("main:focus-visible, [role='tabpanel']:focus-visible, .stage:focus-visible")

test "a letter key after a drag draws no box round the toy" {
  tab = open_toy(scene: "Chase")
  drag(tab, (125.0, 130.0), (400.0, 600.0))
  tab.press("k")
  expect tab.count(boxed_toy) == 0
}

test "no press anywhere leads to a box round the toy, but Tab still shows the focus" {
  set_time_limit(3m)
  tab = open_toy()
  for part in [".stage", ".caption", ".star-end > .pad-name", "h1", ".tally"] {
    tab.click(css(part))
    tab.press("k")
    expect tab.count(boxed_toy) == 0
    tab.press_in("Sound", "tab")
    expect tab.count(boxed_toy) == 1
    tab.press("tab")
    expect tab.count(css("#glass-1:focus-visible")) == 1
  }
}

test "on a phone, every scene's counts are 11 pixels tall, and the whole picture fits" {
  set_time_limit(3m)
  (width, height) = each((390, 800), (360, 740), (800, 390), (667, 375))
  tab = open_toy()
  tab.resize(width, height)
  for scene in Scene.all {
    tab.click(scene.title)
    stage = tab.bounding_box(picture)
    expect stage.y >= 0.0 and stage.y + stage.height <= F64(height)
    expect not tab.overflows_horizontally(css("html, [role='tablist']"))
    expect tab.bounding_box("Sound").y < tab.bounding_box(css("h1")).y + 10.0

    // A digit is only about two thirds as tall as the line that it's on.
    expect tab.bounding_boxes(css(".amount")).all(it => it.height >= 16.5)
    expect tab.bounding_boxes(css(".label")).all(it => it.y + it.height <= stage.y + stage.height)
  }
}
