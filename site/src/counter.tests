// The Stand is played here with nothing but the page's controls.
import test_tabs { BoundingBox, BrowserTab, becomes_true, css, wait }
import ./helpers {
  Counts, amounts, hold, is_pressed, move_star, open_toy, order, sip_button, star_tip, tally,
}

with test_tabs

const fresh_counts = Counts { glasses: 1500, straw: 0, served: 0, bucket: 0, total: 1500 }

fn figures(tab: BrowserTab) -> List<Text> { tab.texts(css(".figures li")) }
fn receipt(tab: BrowserTab) -> List<Text> { tab.texts(css(".receipt > span")) }
fn is_told(tab: BrowserTab, words: Str) -> Bool { tab.count(css(".toast"), showing: words) == 1 }

// This is what the hint says to do, and it leaves the star in the cup.
fn carry_pink(tab: BrowserTab, sipping: Duration, spills: Bool = false) {
  move_star(tab, 120.0, 560.0)
  tab.click("Thumb on the heart end")
  hold(tab, "k", sipping)
  wait(1s)
  move_star(tab, 120.0, 380.0)
  move_star(tab, 590.0, 380.0)
  if spills {
    tab.key_down("j")
    expect becomes_true(3s, () => tab.count(css(".drop")) > 0)
    tab.key_up("j")
    wait(1s)
  }

  move_star(tab, 760.0, 540.0)
  hold(tab, "j", sipping + 1s)
}

test "she sips, carries and blows a pink drink, and is paid for it once" {
  set_time_limit(3m)
  tab = open_toy(scene: "Stand")
  expect amounts(tab) == [500, 500, 500, 0] and tally(tab) == fresh_counts
  expect order(tab) == ["100 pink"]
  expect figures(tab) == ["Day 1", "0 coins", "4 more waiting", "Best day: 0"]
  carry_pink(tab, 4500ms)
  poured = amounts(tab)[3]
  expect 95 <= poured <= 105
  tab.click("Serve")
  expect is_told(tab, "Lift the straw out of the cup first.") and amounts(tab)[3] == poured

  move_star(tab, 760.0, 380.0)
  tab.click("Serve")
  expect amounts(tab)[3] == 0 and order(tab) == ["60 blue"]
  expect tally(tab).served == poured and tally(tab).bucket == 0 and tally(tab).total == 1500
  expect receipt(tab)
    == ["A coin: Right drink", "A coin: Within 5 drops", "A coin: True to the recipe"]
  tab.click("Serve")
  expect is_told(tab, "The cup is empty.")
  expect figures(tab) == ["Day 1", "3 coins", "3 more waiting", "Best day: 0"]
}

// Returns how many drops the straw has gained, once she has let go of the key for `pause`.
fn sip(tab: BrowserTab, key: Str, time: Duration, pause: Duration) -> Int {
  before = tally(tab).straw
  hold(tab, key, time)
  wait(pause)
  tally(tab).straw - before
}

fn blow_until_the_cup_shows(tab: BrowserTab, drops: Int) {
  tab.key_down("j")
  expect becomes_true(8s, () => amounts(tab)[3] >= drops)
  tab.key_up("j")
  wait(2s)
}

test "she sips gently, by taps and then by holding, and pours to the line" {
  set_time_limit(5m)
  tab = open_toy(scene: "Stand")
  tab.press("l")
  move_star(tab, 120.0, 580.0)
  expect 1 <= sip(tab, "k", 100ms, 2s) <= 5
  expect 10 <= List.filled_by(10, _ => sip(tab, "k", 100ms, 900ms)).sum() <= 40
  expect 50 <= sip(tab, "k", 3s, 0s) <= 70
  expect sip(tab, "k", 0s, 2s).abs() <= 1

  tab.key_down("k")
  expect becomes_true(5s, () => tally(tab).straw >= 150)
  tab.key_up("k")
  for (x, y) in [(120.0, 380.0), (760.0, 380.0), (760.0, 520.0)] { move_star(tab, x, y) }
  if each(true, false) {
    blow_until_the_cup_shows(tab, 100)
    expect 100 <= amounts(tab)[3] <= 108
  } else {
    blow_until_the_cup_shows(tab, 80)
    for _ in 0..6 {
      before = amounts(tab)[3]
      hold(tab, "j", 100ms)
      wait(1s)
      expect amounts(tab)[3] - before <= 5
    }

    expect amounts(tab)[3] >= 95
  }

  move_star(tab, 760.0, 380.0)
  tab.click("Serve")
  expect order(tab) == ["60 blue"]
}

test "a drink that's refused says why, and is tipped into the bucket with the puddles" {
  set_time_limit(3m)
  (sipping, reason) = each((500ms, "That's too little."), (10s, "That's too much."))
  tab = open_toy(scene: "Stand")
  carry_pink(tab, sipping, spills: true)
  move_star(tab, 760.0, 380.0)
  tab.click("Serve")
  expect is_told(tab, reason)
  tab.click("Sold out")
  tab.click("Serve")
  expect is_told(tab, "That's pink, and the order is for blue.")

  (before, spilled) = (amounts(tab), tally(tab).puddles)
  expect spilled > 0 and tab.count(css(".slops")) == 0
  for button in ["Tip out", "Mop up"] { tab.click(button) }
  for _ in 0..10 {
    expect tally(tab).total == 1500
    wait(100ms)
  }

  expect tally(tab).served == 0 and tally(tab).bucket == before[3] + spilled
  expect tally(tab).total == 1500 and amounts(tab) == before[..3] + [0]
  expect order(tab) == ["60 blue"] and tab.attribute(css(".slops"), "fill") == "rgb(255 84 142)"
}

test "each order shows in words, as a color with its recipe, and as a line on the cup" {
  tab = open_toy(scene: "Stand")
  for (words, recipe, color, height) in [
    ("100 pink", "Only pink", "rgb(255 84 142)", 35),
    ("60 blue", "Only blue", "rgb(40 164 250)", 23),
    ("120 green", "Equal parts yellow + blue", "rgb(70 200 90)", 41),
    ("150 orange", "Equal parts pink + yellow", "rgb(255 134 44)", 50),
    ("200 purple", "Equal parts pink + blue", "rgb(150 84 226)", 65),
  ] {
    expect order(tab) == [words] and tab.texts(css(".recipe")) == [recipe]
    expect tab.attribute(css(".order > .swatch circle"), "fill") == color
    expect tab.attribute(css(".order-line"), "d") == "M-58 -{height}H58"
    sell_out(tab, 1)
  }

  expect order(tab) == ["Takings: 0 coins"] and tab.count(css(".order-line")) == 0
  expect receipt(tab) == ["Sold out, so no coins."] and amounts(tab) == [500, 500, 500, 0]
}

test "the keyboard works the stand's buttons, and a held Enter counts once" {
  tab = open_toy(scene: "Stand")
  tab.focus("The straw, 7 feet from the star")
  for button in ["Serve", "Tip out", "Sold out"] {
    tab.press("tab")
    expect tab.is_focused(button)
  }

  tab.key_down("enter")
  for _ in 0..3 {
    wait(600ms)
    tab.key_repeat("enter")
  }

  tab.key_up("enter")
  expect order(tab) == ["60 blue"]
  tab.press("space")
  expect order(tab) == ["120 green"]
  tab.press_in(each("Serve", "Tip out"), "enter")
  expect is_told(tab, "The cup is empty.")
}

test "a double-click on Sold out sends only one customer away" {
  tab = open_toy(scene: "Stand")
  tab.double_click("Sold out")
  expect order(tab) == ["60 blue"] and tab.is_visible("3 more waiting")
  wait(1s)
  tab.click("Sold out")
  expect order(tab) == ["120 green"]
}

type Way = mouse | finger | enter | space

fn press_sold_out(tab: BrowserTab, way: Way) {
  match way {
    :mouse => tab.click("Sold out")
    :finger => tab.tap("Sold out")
    :enter | :space => tab.press_in("Sold out", way.name)
  }
}

// A press that's ignored doesn't make her wait any longer.
test "however Sold out is pressed, it does nothing for half a second after a customer goes" {
  set_time_limit(5m)
  way = each(Way.all)
  tab = open_toy(scene: "Stand")
  press_sold_out(tab, way)
  for (pause, waiting) in [(0ms, 3), (200ms, 3), (280ms, 3), (40ms, 2), (200ms, 2), (1s, 1)] {
    wait(pause)
    press_sold_out(tab, way)
    expect figures(tab)[2] == "{waiting} more waiting"
  }

  wait(1s)
  for other in [way] + Way.all.list() { press_sold_out(tab, other) }
  expect order(tab) == ["200 purple"]
}

test "a press of Sold out that finds no customer starts no pause" {
  tab = open_toy(scene: "Stand")
  sell_out(tab, 5)
  for button in ["Sold out", "Next day", "Sold out"] { tab.click(button) }
  expect figures(tab)[..3] == ["Day 2", "0 coins", "3 more waiting"]
}

test "Sold out doesn't answer a second finger, while the first is on Sip" {
  tab = open_toy(scene: "Stand")
  tab.finger_down(sip_button, 20.0, 20.0)
  tab.finger_down("Sold out", 20.0, 20.0, finger: 2)
  tab.finger_up(finger: 2)
  wait(1s)
  expect is_pressed(tab, sip_button)
  expect order(tab) == ["100 pink"] and figures(tab)[2] == "4 more waiting"
}

// Leaves some pink in the cup, with the star lifted out. Returns how much.
fn pour_some_pink(tab: BrowserTab) -> Int {
  carry_pink(tab, 1s)
  move_star(tab, 760.0, 380.0)
  poured = amounts(tab)[3]
  expect poured > 0
  poured
}

test "Tip out doesn't wait for the pause after Sold out" {
  set_time_limit(3m)
  tab = open_toy(scene: "Stand")
  poured = pour_some_pink(tab)
  for button in ["Sold out", "Tip out"] { tab.click(button) }
  expect order(tab) == ["60 blue"] and amounts(tab)[3] == 0 and tally(tab).bucket == poured
}

test "after the fifth customer, Serve says why it's refused, and Tip out still works" {
  set_time_limit(3m)
  tab = open_toy(scene: "Stand")
  sell_out(tab, 5)

  // Serve is marked as disabled, and still answers.
  tab.press_in("Serve", "enter")
  expect is_told(tab, "The cup is empty.")
  poured = pour_some_pink(tab)
  tab.press_in("Serve", "enter")
  expect is_told(tab, "Everyone has gone for today.") and amounts(tab)[3] == poured
  tab.click("Tip out")
  expect amounts(tab)[3] == 0 and tally(tab).bucket == poured
  expect figures(tab)[1] == "0 coins" and tally(tab).total == 1500
}

test "only the stand has its buttons and its rows" {
  scene = each("Chase", "Siphon", "Lucky bend", "Seesaw", "Snail", "Stand")
  tab = open_toy(scene: scene)
  for words in ["Serve", "Tip out", "Sold out", "Served", "In the bucket"] {
    expect tab.is_visible(words) == (scene == "Stand")
  }
}

fn serve_the_first_customer(tab: BrowserTab) {
  carry_pink(tab, 4500ms)
  move_star(tab, 760.0, 380.0)
  tab.click("Serve")
}

fn sell_out(tab: BrowserTab, customers: Int) {
  for _ in 0..customers {
    tab.click("Sold out")
    wait(600ms)
  }
}

test "her day waits while she's in Chase, and its takings are saved beside her old tricks" {
  set_time_limit(5m)
  tab = open_toy(scene: "Stand")
  tab.store(:local, "tricks", `{"done":["fountain"]}`)
  serve_the_first_customer(tab)
  sell_out(tab, 1)
  tab.click("Chase")
  wait(1m)
  expect tally(tab).total == 1000
  tab.click("Stand")
  expect order(tab) == ["120 green"]
  expect figures(tab) == ["Day 1", "3 coins", "2 more waiting", "Best day: 0"]
  sell_out(tab, 3)
  expect order(tab) == ["Takings: 3 coins"] and figures(tab)[3] == "Best day: 3"

  tab.click("Next day")
  expect figures(tab) == ["Day 2", "0 coins", "4 more waiting", "Best day: 3"]
  expect amounts(tab) == [500, 500, 500, 0] and tally(tab) == fresh_counts
  expect order(tab) == ["90 yellow"] and receipt(tab).is_empty() and tab.count(css(".thumb")) == 1

  // A worse day doesn't take its place.
  sell_out(tab, 5)
  tab.reload()
  tab.click("Stand")
  expect figures(tab) == ["Day 1", "0 coins", "4 more waiting", "Best day: 3"]
  expect tab.texts(css(".done summary")).has("Make a fountain")
}

test "a served customer is pleased, and the drink stays in sight until the next day" {
  set_time_limit(3m)
  tab = open_toy(scene: "Stand")
  expect tab.count(css(".customer .cat")) == 1 and tab.count(css(".pleased, .served")) == 0
  serve_the_first_customer(tab)
  expect tab.count(css(".customer .cat.pleased")) == 1
  wait(3s)
  expect tab.count(css(".customer .bear:not(.pleased)")) == 1
  sell_out(tab, 4)
  expect tab.count(css(".served")) == 1 and tab.count(css(".served .cat.pleased")) == 1
  expect tab.attribute(css(".served .poured"), "fill") == "rgb(255 84 142)"
  tab.click("Next day")
  expect tab.count(css(".served")) == 0
}

test "a day's five customers look different, and come one at a time" {
  tab = open_toy(scene: "Stand")
  for _ in 0..2 {
    var looks = Set<Text?>()
    for _ in 0..5 {
      expect tab.count(css(".head")) == 1 and tab.count(css(".pleased")) == 0
      looks.add(tab.attribute(css(".customer .head"), "class"))
      sell_out(tab, 1)
    }

    expect looks.size == 5 and tab.count(css(".customer")) == 0
    tab.click("Next day")
  }
}

test "a best day counts even if it can't be saved, and outlasts Start over" {
  set_time_limit(3m)
  tab = open_toy(scene: "Stand")
  tab.set_storage_full(true)
  serve_the_first_customer(tab)
  sell_out(tab, 4)
  for button in ["Next day", "Start over"] { tab.click(button) }
  expect figures(tab) == ["Day 1", "0 coins", "4 more waiting", "Best day: 3"]
  expect order(tab) == ["100 pink"] and tab.count(css(".thumb")) == 0
}

test "a best day from another tab shows, and a new trick doesn't lose it" {
  tab = open_toy()
  tab.store(:local, "tricks", `{"done":[],"best_day":15}`)
  hold(tab, "j", 1s)
  tab.reload()
  tab.click("Stand")
  expect figures(tab)[3] == "Best day: 15" and tab.is_visible("1 of 7")
}

test "Next day is offered only after the fifth customer, and the keys work on after it" {
  tab = open_toy(scene: "Stand")
  for _ in 0..5 {
    expect not tab.is_visible("Next day")
    tab.press_in("Sold out", "enter")
    wait(600ms)
  }

  tab.press("enter")
  tab.press("l")
  expect figures(tab)[0] == "Day 1" and tab.count(css(".thumb")) == 1
  tab.press_in("Next day", each("enter", "space"))
  expect figures(tab)[0] == "Day 2" and tab.is_focused("Serve")
  tab.press("l")
  expect tab.count(css(".thumb, .toast")) == 0
}

test "Serve, Tip out and Sold out are all one size" {
  tab = open_toy(scene: "Stand")
  serve = tab.bounding_box("Serve")
  for other in ["Tip out", "Sold out"].map(it => tab.bounding_box(it)) {
    expect other.width.is_near(serve.width, 1.0) and other.height.is_near(serve.height, 1.0)
  }
}

const screens: List<(Int, Int)> = [
  (390, 800), (360, 740), (800, 390), (768, 1024), (1024, 768), (1366, 650), (1366, 768),
  (1920, 1080),
]

// Checks that everything fits on each screen, and returns where the buttons are.
fn buttons_on_each_screen(tab: BrowserTab) -> List<BoundingBox> {
  var buttons = List<BoundingBox>()
  for (width, height) in screens {
    tab.resize(width, height)
    parts = tab.bounding_boxes(css(".stage, .counter, .pad"))
    expect parts.all(it => it.y >= 0.0 and it.y + it.height <= F64(height))
    expect parts.all(part => parts.count(it => it.overlaps(part)) == 1)
    expect not tab.overflows_horizontally(css("html, .counter, .counter button"))
    buttons.append(tab.bounding_boxes(css(".buttons, .controls")))
  }

  buttons
}

test "the picture, the order and every button show together, and the buttons stay put all day" {
  set_time_limit(5m)
  tab = open_toy(scene: "Stand")
  buttons = buttons_on_each_screen(tab)
  tab.store(:local, "tricks", `{"best_day":15}`)
  serve_the_first_customer(tab)
  expect receipt(tab).size == 3 and buttons_on_each_screen(tab) == buttons
  sell_out(tab, 4)
  expect buttons_on_each_screen(tab) == buttons

  // Brown has the longest recipe.
  tab.click("Next day")
  sell_out(tab, 3)
  expect order(tab) == ["150 brown"] and buttons_on_each_screen(tab) == buttons
}
