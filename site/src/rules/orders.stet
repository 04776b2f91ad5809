// What the customers at the Stand ask for.
import random
import ./tint { Dye, Hue }

pub const customers_a_day = 5

pub data Order { amount: Int, hue: Hue }

const first_day: List<Order> = [
  Order { amount: 100, hue: :pink },
  Order { amount: 60, hue: :blue },
  Order { amount: 120, hue: :green },
  Order { amount: 150, hue: :orange },
  Order { amount: 200, hue: :purple },
]

// The most of one dye that a day's recipes may need, which leaves her some to spill.
const most_of_a_dye = 400

// A recipe has one, two or three dyes, so its parts are whole numbers of sixths of a drop.
fn Order.sixths_of(self, dye: Dye) -> Int {
  if @hue.dyes().has(dye) { @amount * 6 / @hue.dyes().size } else { 0 }
}

fn is_a_fair_day(orders: [Order]) -> Bool {
  orders.size == customers_a_day
    and orders.all(it => 60 <= it.amount <= 200 and it.amount % 10 == 0)
    and Dye.all.all(dye => orders.sum(it => it.sixths_of(dye)) <= 6 * most_of_a_dye)
}

// The colors take turns to be sure of an order, from purple on day 1. Each then has a day off, so
// no day is like the one before.
fn special_on(day: Int) -> Hue { Hue.all[(day + 4).floor_mod(Hue.all.size)] }

pub fn orders_on(day: Int) -> List<Order> {
  claim is_a_fair_day(result)

  if day == 1 { return first_day }
  var rng = random.new(day)
  others = Hue.all.filter(it => it != special_on(day) and it != special_on(day - 1))
  loop {
    var hues = rng.sample(others, customers_a_day - 1)
    hues.insert(rng.below(customers_a_day), special_on(day))
    orders = hues.map(hue => Order { amount: 60 + 10 * rng.below(15), hue })
    if is_a_fair_day(orders) { return orders }
  }
}
