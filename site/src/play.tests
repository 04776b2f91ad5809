// Each scene keeps its table.
import test_tabs { BrowserTab, becomes_true, css, wait }
import ./helpers {
  Counts, amounts, drag, drawn_straw, hold, open_toy, picture, place_of_glass, tally,
}

with test_tabs

fn tricks_done(tab: BrowserTab) -> List<Text> { tab.texts(css(".done summary")) }

test "a siphon waits while she's away, and then runs on" {
  set_time_limit(3m)
  tab = open_toy()
  hold(tab, "k", 4s)
  wait(3s)
  left = (tally(tab), amounts(tab), drawn_straw(tab), tab.texts(css(".caption")))
  expect tab.count(css(".drop")) > 0
  tab.click("Chase")
  wait(1m)
  expect tally(tab) == Counts { glasses: 935, straw: 65, total: 1000 }
  tab.click("Siphon")
  expect (tally(tab), amounts(tab), drawn_straw(tab), tab.texts(css(".caption"))) == left
  expect tally(tab).total == 900 and tricks_done(tab).is_empty()
  expect becomes_true(30s, () => tricks_done(tab) == ["Siphon a glass dry"])
}

test "a thumb stays in its own scene" {
  tab = open_toy(scene: "Lucky bend")
  tab.click("Thumb on the heart end")
  drag(tab, (1050.0, 130.0), (1040.0, 480.0))
  tab.press_in("Lucky bend", "right")
  wait(1s)
  expect tab.attribute("Seesaw", "aria-selected") == "true"
  expect tab.count(css(".thumb, .pad [aria-pressed='true']")) == 0
  tab.press("left")
  wait(3s)
  expect tab.attribute("Thumb on the heart end", "aria-pressed") == "true"
  expect tab.count(css(".thumb")) == 1 and amounts(tab)[2] == 160
  tab.press("l")
  wait(3s)
  expect amounts(tab)[2] > 160
}

test "Start over leaves another scene's puddle, and a reload leaves only the tricks" {
  set_time_limit(3m)
  tab = open_toy()
  hold(tab, "j", 1s)
  tab.click("Snail")
  hold(tab, "w", 1500ms)
  hold(tab, "a", 3s)
  wait(2s)
  (spilled, done) = (tally(tab).puddles, tricks_done(tab))
  expect spilled > 0 and done.has("Blow bubbles")
  for button in ["Chase", "Start over", "Snail", "Snail"] { tab.click(button) }
  expect tally(tab).puddles == spilled and tab.count(css(".puddle")) > 0
  tab.reload()
  tab.click("Snail")
  expect tab.count(css(".puddle")) == 0 and tricks_done(tab) == done
}

test "each scene keeps its own hint" {
  tab = open_toy(scene: "Chase")
  hold(tab, "a", 5s)
  tab.click("Siphon")
  expect tab.has_text(css(".caption"), "Hold Sip at the heart end")
  tab.click("Chase")
  expect tab.has_text(css(".caption"), "make your own mess")
}

test "leaving lets go of held buttons and the pencil" {
  tab = open_toy()
  tab.click("Draw")
  for key in ["k", "w"] { tab.key_down(key) }
  wait(300ms)
  in_hand = css(".child, .pad [aria-pressed='true']")
  expect tab.count(in_hand) == 4
  for scene in ["Chase", "Siphon"] {
    tab.click(scene)
    expect tab.count(in_hand) == 0
  }
}

test "a drag doesn't go on when she comes back" {
  tab = open_toy()
  tab.point_at(picture, 560.0, 600.0)
  tab.pointer_down()
  tab.point_at(picture, 560.0, 500.0)
  wait(500ms)
  tab.press_in("Siphon", "left")
  tab.press("right")
  tab.point_at(picture, 560.0, 400.0)
  wait(1s)
  expect place_of_glass(tab, 2) == "translate(560 556)"
}
