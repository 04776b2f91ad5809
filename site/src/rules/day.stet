// A day at the Stand: which drinks its customers take, and what they pay.
import ./orders { Order, customers_a_day, orders_on }
import ./tint { Drink, Dye, Hue }

// These are in drops.
const most_off = 20
const most_off_for_a_coin = 5

const most_share_off_for_a_coin = 0.1

pub type Refusal =
  | end_in_cup
  | empty_cup
  | no_customer
  | wrong_color(found: Hue, wanted: Hue)
  | too_little
  | too_much

// A customer who has been and gone, with no drink if she'd sold out.
pub data Visit { order: Order, drink: Drink? }

// Each of these earns a coin.
pub type Merit = right_drink | close_amount | true_mix

pub fn Visit.merits(self) -> List<Merit> {
  claim result.has(:close_amount) == (@drink is some(it) and -5 <= it.amount - @order.amount <= 5)

  drink = @drink else return []
  var merits: List<Merit> = [:right_drink]
  if (drink.amount - @order.amount).abs() <= most_off_for_a_coin { merits.push(:close_amount) }
  if Dye.all.all(dye => is_near_the_recipe(drink, @order.hue, dye)) { merits.push(:true_mix) }
  merits
}

fn is_near_the_recipe(drink: Drink, hue: Hue, dye: Dye) -> Bool {
  (drink.tint.share_of(dye) - hue.recipe().share_of(dye)).abs()
    <= most_share_off_for_a_coin + tint.rounding
}

pub fn Visit.coins(self) -> Int {
  claim if @drink is none { result == 0 } else { 1 <= result <= 3 }

  @merits().size
}

pub spec fn matches(drink: Drink, order: Order) -> Bool {
  drink.tint.hue() == order.hue and order.amount - 20 <= drink.amount <= order.amount + 20
}

// Her coins are worked out from the visits, so there's no purse for anything else to add to.
pub type Day {
  pub readonly number: Int,
  orders: List<Order>,
  pub readonly visits: List<Visit> = [],
}
  claim @orders.size == customers_a_day and @visits.size <= customers_a_day
  // Each customer comes once, in turn, and takes only a drink that matches the order.
  claim every turn, visit in @visits {
    visit.order == @orders[turn] and (if visit.drink is some(drink) { matches(drink, visit.order) })
  }
  // A customer who has gone stays gone, and doesn't change what was paid.
  claim every method {
    @number == old @number
      and @orders == old @orders
      and @visits.size >= old @visits.size
      and identical(@visits[..old @visits.size], old @visits)
  }

pub fn Day.new(number: Int) -> Day {
  claim result.number == number and result.visits.is_empty()

  Day { number, orders: orders_on(number) }
}

// What the customer at the counter wants. That's none once the last has gone.
pub fn Day.order(self) -> Order? { @orders.get(@visits.size) }

pub fn Day.is_over(self) -> Bool { @order() is none }

// How many are in line behind the one at the counter.
pub fn Day.waiting(self) -> Int { max(customers_a_day - @visits.size - 1, 0) }

pub fn Day.coins(self) -> Int { @visits.sum(it => it.coins()) }

pub spec fn Day.drops_served(self) -> Int { @visits.sum(it => it.drink?.amount else 0) }

// Offers a drink to the customer at the counter, who either takes it and goes, or says why not.
pub fn Day.offer(edit self, drink: Drink) -> Refusal? {
  claim (result is none) == (old @order() is some(order) and matches(drink, order))
  claim if result is none {
    old @order() is some(order) and identical(@visits, old @visits + [Visit { order, drink }])
  } else {
    identical(self, old self)
  }

  order = @order() else return :no_customer
  if drink.tint.hue() != order.hue { return :wrong_color(drink.tint.hue(), order.hue) }
  if drink.amount < order.amount - most_off { return :too_little }
  if drink.amount > order.amount + most_off { return :too_much }
  @visits.push(Visit { order, drink })
  none
}

pub fn Day.send_away(edit self) {
  claim @coins() == old @coins() and @drops_served() == old @drops_served()
  claim @visits.size == min(old @visits.size + 1, customers_a_day)

  if @order() is some(order) { @visits.push(Visit { order, drink: none }) }
}
