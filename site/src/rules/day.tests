import random
import ./tint { Tint }

// The drops go in one at a time, as they do in the toy, and `seed` shuffles them.
pub fn mixed(pink: Int = 0, yellow: Int = 0, blue: Int = 0, seed: Int = 0) -> Drink {
  var drops =
    List.filled(pink, tint.pink) + List.filled(yellow, tint.yellow) + List.filled(blue, tint.blue)
  var rng = random.new(seed), drink = Drink {}
  rng.shuffle(edit drops)
  for drop in drops { drink.add(Drink { amount: 1, tint: drop }) }
  drink
}

type Answer = pays(Int) | refuses(Refusal)

fn answer(order: Order, drink: Drink) -> Answer {
  var day = Day { number: 1, orders: List.filled(5, order) }
  if day.offer(drink) is some(refusal) { :refuses(refusal) } else { :pays(day.coins()) }
}

const pink_100 = Order { amount: 100, hue: :pink }
const green_120 = Order { amount: 120, hue: :green }

expect answer(pink_100, mixed(pink: each(95, 105))) == :pays(3)
expect answer(pink_100, mixed(pink: each(80, 94, 106, 120))) == :pays(2)
expect answer(pink_100, mixed(pink: 79)) == :refuses(:too_little)
expect answer(pink_100, mixed(pink: 121)) == :refuses(:too_much)
expect answer(pink_100, mixed(pink: 85, yellow: 15)) == :pays(2)
expect answer(pink_100, mixed(pink: 75, yellow: 25)) == :refuses(:wrong_color(:orange, :pink))
expect answer(pink_100, mixed(pink: 30, yellow: 10)) == :refuses(:wrong_color(:orange, :pink))

expect answer(green_120, mixed(yellow: 66, blue: 54)) == :pays(3)
expect answer(green_120, mixed(yellow: 90, blue: 30)) == :pays(2)
expect answer(green_120, mixed(yellow: 100, blue: 35)) == :pays(1)
expect answer(green_120, mixed(yellow: 102, blue: 18)) == :refuses(:wrong_color(:yellow, :green))

expect answer(green_120, mixed(pink: 40, yellow: 40, blue: 40))
  == :refuses(:wrong_color(:brown, :green))

test "just a fifth counts, and just ten points is near enough, however it was stirred" {
  seed = each(0..40)
  expect answer(pink_100, mixed(pink: 80, yellow: 20, seed: seed))
    == :refuses(:wrong_color(:orange, :pink))
  expect answer(green_120, mixed(yellow: 96, blue: 24, seed: seed)) == :pays(2)
  expect answer(pink_100, mixed(pink: 90, blue: 10, seed: seed)) == :pays(3)
  expect answer(green_120, mixed(yellow: 72, blue: 48, seed: seed)) == :pays(3)
}

// Each color, and its parts of pink, yellow and blue.
const recipes: List<(Hue, [Int; 3])> = [
  (:pink, [1, 0, 0]),
  (:yellow, [0, 1, 0]),
  (:blue, [0, 0, 1]),
  (:orange, [1, 1, 0]),
  (:green, [0, 1, 1]),
  (:purple, [1, 0, 1]),
  (:brown, [1, 1, 1]),
]

// The README's rules for serving and paying, worked out in whole numbers and apart from day.stet.
fn plain_answer(order: Order, drops: [Int; 3]) -> Answer {
  total = drops.sum()
  counted = drops.map(it => if 5 * it >= total { 1 } else { 0 })
  (hue, parts) = recipes.first_where(it => it.1.list() == counted) else panic("some dye counts")
  if hue != order.hue { return :refuses(:wrong_color(hue, order.hue)) }
  if order.amount - total > 20 { return :refuses(:too_little) }
  if total - order.amount > 20 { return :refuses(:too_much) }
  is_close = (total - order.amount).abs() <= 5
  is_true = [0, 1, 2].all(
    i => 10 * (drops[i] * parts.sum() - parts[i] * total).abs() <= total * parts.sum()
  )
  :pays(1 + [is_close, is_true].count(it => it))
}

test "any drink that's near a recipe gets the answer that whole numbers give" (
  tens: u8,
  slips: [i8; 3],
  seed: u8,
) {
  amount = 60 + 10 * (Int(tens) % 15)
  for (hue, parts) in recipes {
    order = Order { amount, hue }
    drops = [0, 1, 2].map(i => max(amount * parts[i] / parts.sum() + Int(slips[i]) % 20, 0))
    drink = mixed(pink: drops[0], yellow: drops[1], blue: drops[2], seed: Int(seed))
    expect answer(order, drink) == plain_answer(order, [drops[0], drops[1], drops[2]])
  }
}

test "the five customers come in turn, and then there's nobody" {
  var day = Day(1)
  expect day.order() == pink_100 and day.waiting() == 4
  expect day.offer(mixed(pink: 100)) is none
  day.send_away()
  expect day.order() == green_120 and day.waiting() == 2 and day.coins() == 3
  expect day.offer(mixed(yellow: 100, blue: 35)) is none
  day.send_away()
  expect day.waiting() == 0 and not day.is_over()
  for _ in 0..2 { day.send_away() }
  expect day.is_over() and day.waiting() == 0 and day.coins() == 4
  expect day.offer(mixed(pink: 100, blue: 100)) == :no_customer
}
