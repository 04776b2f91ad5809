import test_tabs { BrowserTab, becomes_true, css, wait }
import ./helpers {
  amounts, drawn_straw, hold, is_pressed, open_toy, picture, sip_button, star_tip, tally,
}
import ./rules/bending { half_an_inch }
import ./rules/curve { furthest_apart }

with test_tabs

test "holding Sip starts the siphon, which runs on after it's let go" {
  tab = open_toy()
  tab.hover("Sip from the heart end")
  tab.pointer_down()
  wait(4s)
  expect tab.count(css(".child")) == 1 and amounts(tab)[3] == 0
  tab.pointer_up()
  wait(1s)
  expect tab.count(css(".child")) == 0 and tab.count(css(".drop")) > 0
  wait(20s)
  expect amounts(tab) == [0, 240, 240, 420]
}

test "blowing makes bubbles, until the key is let go" {
  tab = open_toy()
  hold(tab, "j", 2s)
  expect tab.count(css(".bubble")) > 5 and amounts(tab)[0] == 420
  wait(2s)
  expect tab.count(css(".bubble")) == 0
}

test "a thumb stops a siphon, and lifting it lets it run again" {
  tab = open_toy()
  hold(tab, "k", 4s)
  wait(1s)
  tab.click("Thumb on the heart end")
  wait(1s)
  poured = amounts(tab)[3]
  wait(2s)
  expect amounts(tab)[3] == poured and tab.count(css(".thumb")) == 1
  tab.press("l")
  wait(2s)
  expect amounts(tab)[3] > poured and tab.count(css(".thumb")) == 0
}

test "a thumb makes way for her lips, and goes back" {
  tab = open_toy()
  tab.press("l")
  tab.key_down("k")
  wait(500ms)
  expect tab.count(css(".thumb")) == 0 and tab.count(css(".child")) == 1
  tab.key_up("k")
  wait(500ms)
  expect tab.count(css(".thumb")) == 1 and tab.count(css(".child")) == 0
}

test "Space holds a button until it's let go or the focus leaves" {
  tab = open_toy()
  tab.focus("Blow into the heart end")
  tab.key_down("space")
  wait(1s)
  expect tab.count(css(".child")) == 1
  if each(true, false) { tab.key_up("space") } else { tab.focus("Thumb on the star end") }
  wait(200ms)
  expect tab.count(css(".child")) == 0
}

test "a touch that's interrupted lets go" {
  tab = open_toy()
  tab.finger_down("Blow into the heart end", 20.0, 20.0)
  wait(200ms)
  expect tab.count(css(".child")) == 1
  tab.cancel_touch()
  wait(200ms)
  expect tab.count(css(".child")) == 0
}

test "the browser's own shortcuts are left alone" {
  tab = open_toy()
  tab.press("ctrl+l")
  expect tab.attribute("Thumb on the heart end", "aria-pressed") == "false"
}

test "Unloop and Loop say when they can do no more" {
  set_time_limit(3m)
  tab = open_toy()
  for _ in 0..4 { tab.click("Unloop") }
  expect not tab.is_visible("There's no loop that will come undone.")
  tab.click("Unloop")
  expect tab.is_visible("There's no loop that will come undone.")
  for _ in 0..10 { tab.click("Loop") }
  expect tab.has_text(css(".toast"), "There's no slack for another loop.")
}

test "turning right lifts the star end, and turning left lowers it" {
  tab = open_toy()
  (key, rises) = each(("w", true), ("q", false))
  hold(tab, key, 300ms)
  expect if rises { star_tip(tab).1 < 250.0 } else { star_tip(tab).1 > 430.0 }
}

test "turning right and then back as far leaves the straw as it was, with the star dipped" {
  tab = open_toy()
  before = drawn_straw(tab)
  for key in ["w", "q"] {
    hold(tab, key, 1s)
    wait(1s)
  }

  expect furthest_apart(before, drawn_straw(tab)) < half_an_inch
  hold(tab, "k", 1s)
  expect amounts(tab)[0] < 380 and amounts(tab)[1..] == [240, 240, 0]
}

test "a letter goes on holding its button when the focus moves" {
  tab = open_toy()
  tab.focus("Blow into the heart end")
  tab.key_down("j")
  tab.focus("The star end")
  wait(1s)
  expect tab.count(css(".child")) == 1
}

test "she has one mouth, which goes to the latest breath and then back" {
  tab = open_toy(scene: "Chase")
  at_the_star = css(".child[transform^='translate(12']")
  tab.key_down("s")
  tab.key_down("j")
  wait(200ms)
  expect tab.count(css(".child")) == 1 and tab.count(at_the_star) == 0
  tab.key_up("j")
  wait(200ms)
  expect tab.count(css(".child")) == 1 and tab.count(at_the_star) == 1
}

test "a thumb reaches an end that's under lemonade, and keeps a sip from drawing" {
  tab = open_toy()
  tab.press("d")
  wait(200ms)
  before = amounts(tab)
  hold(tab, "k", 1s)
  expect amounts(tab) == before
  tab.press("d")
  hold(tab, "k", 1s)
  expect amounts(tab)[0] < before[0] - 20
}

test "a thumb stays on an end that her lips can't reach" {
  tab = open_toy()
  hold(tab, "k", 4s)
  tab.press("d")
  wait(2s)
  before = amounts(tab)
  tab.key_down(each("a", "s"))
  wait(2s)
  expect amounts(tab) == before and tab.count(css(".thumb")) == 1
}

test "a second finger that brushes a held button doesn't let it go" {
  tab = open_toy()
  tab.finger_down("Sip from the heart end", 10.0, 10.0)
  tab.finger_down("Sip from the heart end", 30.0, 30.0, finger: 2)
  tab.finger_up(finger: 2)
  wait(200ms)
  expect tab.count(css(".child")) == 1
}

type Way = letter | space | mouse

const blow_button = "Blow into the heart end"

fn Way.push(self, tab: BrowserTab) {
  match self {
    :letter => tab.key_down("j")
    :space => tab.key_down("space")
    :mouse => tab.pointer_down()
  }
}

fn Way.lift(self, tab: BrowserTab) {
  match self {
    :letter => tab.key_up("j")
    :space => tab.key_up("space")
    :mouse => tab.pointer_up()
  }
}

test "a button is held for just as long as anything is holding it" (changes: [Way; 6]) {
  set_time_limit(3m)
  tab = open_toy()
  tab.focus(blow_button)
  tab.hover(blow_button)
  var down = Set<Way>()
  for way in changes {
    if down.has(way) {
      way.lift(tab)
      _ = down.swap_remove(way)
    } else {
      way.push(tab)
      down.add(way)
    }

    expect tab.attribute(blow_button, "aria-pressed") == "{not down.is_empty()}"
  }
}

const thumb_button = "Thumb on the heart end"

test "a second finger puts a thumb on while she sips, and it keeps the lemonade in" {
  tab = open_toy()
  tab.finger_down(sip_button, 20.0, 20.0)
  wait(500ms)
  tab.finger_down(thumb_button, 20.0, 20.0, finger: 2)
  tab.finger_up(finger: 2)
  expect is_pressed(tab, thumb_button) and is_pressed(tab, sip_button)
  expect becomes_true(4s, () => tally(tab).straw >= 100)
  tab.finger_up()
  wait(5s)
  expect 100 <= tally(tab).straw <= 105 and tab.count(css(".thumb")) == 1
  tab.tap(thumb_button)
  wait(200ms)
  expect not is_pressed(tab, thumb_button) and tab.count(css(".thumb")) == 0
}

test "Thumb makes her sip gentle, and comes off and goes back on while she sips" {
  tab = open_toy()
  tab.press("l")
  wait(1s)
  before = tally(tab).straw
  tab.key_down("k")
  wait(3s)
  expect 50 <= tally(tab).straw - before <= 70
  for (least, most) in [(35, 80), (18, 22)] {
    tab.press("l")
    drawn = tally(tab).straw
    wait(1s)
    expect least <= tally(tab).straw - drawn <= most
  }
}

test "a thumb on the far end leaves her at full strength, and a long blow merges two slugs" {
  tab = open_toy(scene: "Chase")
  tab.press("l")
  hold(tab, "a", 6s)
  expect tab.texts(css(".done summary")) == ["Merge two slugs"]
}

type Tap = finger | sliding_finger | mouse | letter | space | enter

fn Tap.on_thumb(self, tab: BrowserTab) {
  match self {
    :finger | :sliding_finger => {
      tab.finger_down(thumb_button, 20.0, 20.0, finger: 2)
      if self == :sliding_finger { tab.finger_move(thumb_button, 80.0, -90.0, finger: 2) }
      tab.finger_up(finger: 2)
    }
    :mouse => tab.click(thumb_button)
    :letter | :space | :enter => {
      key = if self == :letter { "l" } else { @name }
      tab.focus(thumb_button)
      tab.key_down(key)
      tab.key_repeat(key)
      tab.key_up(key)
    }
  }
}

type OtherFinger = lifted | sipping | dragging

test "any press changes Thumb just once, and another finger carries on" {
  set_time_limit(3m)
  (tap, other) = (each(Tap.all), each(OtherFinger.all))
  tab = open_toy(scene: "Chase")
  if other == :sipping { tab.finger_down(sip_button, 20.0, 20.0) }
  if other == :dragging { tab.finger_down(picture, 125.0, 130.0) }
  for is_on in [true, false] {
    tap.on_thumb(tab)
    expect is_pressed(tab, thumb_button) == is_on
  }

  expect is_pressed(tab, sip_button) == (other == :sipping)
  if other == :dragging {
    tab.finger_move(picture, 125.0, 230.0)
    wait(1s)
    expect star_tip(tab).1.is_near(230.0, 2.0)
  }
}
