// The Stand is played here with nothing but the page's controls.
import test_tabs { BrowserTab, becomes_true, css, wait }
import ./helpers { amounts, drag, hold, numbers, open_toy, star_tip }

with test_tabs

fn order(tab: BrowserTab) -> List<Text> { tab.texts(css(".order b")) }
fn figures(tab: BrowserTab) -> List<Text> { tab.texts(css(".figures li")) }
fn receipt(tab: BrowserTab) -> List<Text> { tab.texts(css(".receipt > span")) }
fn is_told(tab: BrowserTab, words: Str) -> Bool { tab.count(css(".toast"), showing: words) == 1 }

// These are Served, In the bucket and All together.
fn totals(tab: BrowserTab) -> List<Int> { numbers(tab, ".tally dd")[4..].list() }

// She takes hold of the star's charm, which is beside an end that points down.
fn move_star(tab: BrowserTab, x: F64, y: F64) {
  tip = star_tip(tab)
  drag(tab, (tip.0 - 31.0, tip.1 - 22.0), (x - 31.0, y - 22.0))
}

// This is what the hint says to do, and it leaves the star in the cup.
fn carry_pink(tab: BrowserTab, sipping: Duration, spills: Bool = false) {
  move_star(tab, 120.0, 560.0)
  tab.click("Thumb on the heart end")
  hold(tab, "k", sipping)
  wait(1s)
  move_star(tab, 120.0, 380.0)
  move_star(tab, 630.0, 380.0)
  if spills {
    tab.key_down("j")
    expect becomes_true(3s, () => tab.count(css(".drop")) > 0)
    tab.key_up("j")
    wait(1s)
  }

  move_star(tab, 760.0, 540.0)
  hold(tab, "j", 3s)
}

test "she sips, carries and blows a pink drink, and is paid for it once" {
  set_time_limit(3m)
  tab = open_toy(scene: "Stand")
  expect amounts(tab) == [500, 500, 500, 0] and totals(tab) == [0, 0, 1500]
  expect order(tab) == ["100 pink"] and figures(tab) == ["Day 1", "0 coins", "4 more waiting"]
  carry_pink(tab, 1500ms)
  poured = amounts(tab)[3]
  expect 95 <= poured <= 105
  tab.click("Serve")
  expect is_told(tab, "Lift the straw out of the cup first.") and amounts(tab)[3] == poured

  move_star(tab, 760.0, 380.0)
  tab.click("Serve")
  expect amounts(tab)[3] == 0 and totals(tab) == [poured, 0, 1500] and order(tab) == ["60 blue"]
  expect receipt(tab)
    == ["A coin: Right drink", "A coin: Within 5 drops", "A coin: True to the recipe"]
  tab.click("Serve")
  expect is_told(tab, "The cup is empty.")
  expect figures(tab) == ["Day 1", "3 coins", "3 more waiting"]
}

test "a drink that's refused says why, and is tipped into the bucket with the puddles" {
  set_time_limit(3m)
  (sipping, reason) = each((500ms, "That's too little."), (4s, "That's too much."))
  tab = open_toy(scene: "Stand")
  carry_pink(tab, sipping, spills: true)
  move_star(tab, 760.0, 380.0)
  tab.click("Serve")
  expect is_told(tab, reason)
  tab.click("Sold out")
  tab.click("Serve")
  expect is_told(tab, "That's pink, and the order is for blue.")

  (before, spilled) = (amounts(tab), numbers(tab, ".tally dd")[3])
  expect spilled > 0
  for button in ["Tip out", "Mop up"] { tab.click(button) }
  for _ in 0..10 {
    expect totals(tab)[2] == 1500
    wait(100ms)
  }

  expect totals(tab) == [0, before[3] + spilled, 1500] and amounts(tab) == before[..3] + [0]
  expect order(tab) == ["60 blue"]
}

test "each order shows in words, as a color with its recipe, and as a line on the cup" {
  tab = open_toy(scene: "Stand")
  for (words, recipe, color, height) in [
    ("100 pink", "Only pink", "rgb(255 84 142)", 35),
    ("60 blue", "Only blue", "rgb(40 164 250)", 23),
    ("120 green", "Equal parts yellow + blue", "rgb(70 200 90)", 41),
    ("150 orange", "Equal parts pink + yellow", "rgb(255 134 44)", 50),
    ("200 purple", "Equal parts pink + blue", "rgb(150 84 226)", 65),
  ] {
    expect order(tab) == [words] and tab.texts(css(".recipe")) == [recipe]
    expect tab.attribute(css(".order > .swatch circle"), "fill") == color
    expect tab.attribute(css(".order-line"), "d") == "M-58 -{height}H58"
    tab.click("Sold out")
  }

  expect order(tab) == ["Takings: 0 coins"] and tab.count(css(".order-line")) == 0
  expect receipt(tab) == ["Sold out, so no coins."] and amounts(tab) == [500, 500, 500, 0]
}

test "the keyboard works the stand's buttons, and a held Enter counts once" {
  tab = open_toy(scene: "Stand")
  tab.focus("The straw, 7 feet from the star")
  for button in ["Serve", "Tip out", "Sold out"] {
    tab.press("tab")
    expect tab.is_focused(button)
  }

  tab.key_down("enter")
  for _ in 0..3 { tab.key_repeat("enter") }
  tab.key_up("enter")
  expect order(tab) == ["60 blue"]
  tab.press("space")
  expect order(tab) == ["120 green"]
  tab.press_in(each("Serve", "Tip out"), "enter")
  expect is_told(tab, "The cup is empty.")
}

test "only the stand has its buttons and its rows" {
  scene = each("Chase", "Siphon", "Lucky bend", "Seesaw", "Snail", "Stand")
  tab = open_toy(scene: scene)
  for words in ["Serve", "Tip out", "Sold out", "Served", "In the bucket"] {
    expect tab.is_visible(words) == (scene == "Stand")
  }
}
