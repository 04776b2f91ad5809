import test_tabs { css, wait }
import ./helpers { Counts, amounts, hold, open_toy, tally }

with test_tabs

test "the tally follows a spill and its mopping up, and always comes to the same" {
  tab = open_toy()
  tab.focus(css("#glass-4"))
  for _ in 0..5 { tab.press("left") }
  expect tab.is_disabled("Mop up")
  hold(tab, "k", 4s)
  expect tally(tab) == Counts { glasses: 699, straw: 201, total: 900 }

  for _ in 0..20 {
    wait(1s)
    counts = tally(tab)
    expect counts.glasses == amounts(tab).sum() and counts.falling == tab.count(css(".drop"))
    expect counts.glasses + counts.straw + counts.falling + counts.puddles == 900
    expect counts.total == 900
  }

  expect tab.texts(css(".tally div"))
    == ["In glasses 480", "In the straw 0", "Falling 0", "In puddles 420", "All together 900"]

  // There's one puddle, and it's under the heart end, which is 1020 across.
  expect tab.count(css(".puddle")) == 1
    and tab.count(css(".puddle[transform^='translate(102']")) == 1

  // Pink goes back to an empty glass, and doesn't spoil the yellow or the blue.
  tab.click("Mop up")
  wait(1s)
  expect tab.count(css(".sponge")) == 1
  wait(5s)
  expect amounts(tab)[1..] == [240, 240, 0] and tally(tab).puddles == 0 and tally(tab).total == 900
  expect tab.count(css(".puddle, .sponge")) == 0
}

test "the Stand's tally has two more rows, just above the total" {
  tab = open_toy(scene: "Stand")
  expect tab.texts(css(".tally dt")) == [
    "In glasses", "In the straw", "Falling", "In puddles", "Served", "In the bucket",
    "All together",
  ]
}
