fn in_words(orders: [Order]) -> Text { orders.map(it => "{it.amount} {it.hue.name}").join(", ") }

expect in_words(orders_on(1)) == "100 pink, 60 blue, 120 green, 150 orange, 200 purple"

// This notices if a new build deals different orders.
expect in_words(orders_on(2)) == "90 yellow, 150 orange, 90 blue, 150 brown, 170 green"

// How many drops of pink, yellow and blue go into six of a color.
table six_drops_of(hue: Hue) -> (Int, Int, Int) {
  :pink   => (6, 0, 0)
  :yellow => (0, 6, 0)
  :blue   => (0, 0, 6)
  :orange => (3, 3, 0)
  :green  => (0, 3, 3)
  :purple => (3, 0, 3)
  :brown  => (2, 2, 2)
}

fn expect_a_good_day(day: Int) {
  orders = orders_on(day)
  expect orders.size == 5 and orders == orders_on(day)
  expect orders.all(it => 60 <= it.amount <= 200 and it.amount % 10 == 0)
  expect orders.sum(it => it.amount * six_drops_of(it.hue).0) <= 2400
  expect orders.sum(it => it.amount * six_drops_of(it.hue).1) <= 2400
  expect orders.sum(it => it.amount * six_drops_of(it.hue).2) <= 2400
  if day > 1 { expect orders.any(it => not orders_on(day - 1).has(it)) }
}

test "each of days 1 to 1000 has five orders within the limits, and isn't like the day before" {
  for day in 1..=1000 { expect_a_good_day(day) }
}

test "the days go on without end" (later: u32) { expect_a_good_day(1000 + Int(later)) }

test "all seven colors have been ordered by the end of day 5" {
  expect Set.of([1, 2, 3, 4, 5].flat_map(day => orders_on(day).map(it => it.hue))).size == 7
}

test "every color is ordered in every size" {
  expect Set.of(List.filled_by(1000, i => i + 1).flat_map(day => orders_on(day))).size == 7 * 15
}
