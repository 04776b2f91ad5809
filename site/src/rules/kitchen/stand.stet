// The Stand's cup, and its four buttons.
part of kitchen

pub fn Kitchen.new_stand(take straw: Straw, floors: [Point]) -> Kitchen {
  Kitchen { straw, lemonade: Lemonade(Tube(), stock.glasses_at(floors)), day: Day(1) }
}

pub fn Kitchen.is_the_cup(self, index: Int) -> Bool { @day is not none and index == stock.cup }

// Why the Stand's cup can't be picked up, to serve or to tip out.
fn Kitchen.cup_refusal(self) -> Refusal? {
  require @day is not none
  spec cup = @lemonade.glasses[stock.cup]
  claim result
    == (if any end: End { @straw.comes_over_rim(end, cup) } {
      some(Refusal.end_in_cup)
    } else if cup.amount == 0 {
      some(Refusal.empty_cup)
    } else {
      none
    })

  if End.all.any(end => @straw.enters(end, @lemonade.glasses[stock.cup])) { return :end_in_cup }
  if @lemonade.glasses[stock.cup].amount == 0 { :empty_cup } else { none }
}

pub fn Kitchen.serve(edit self) -> Refusal? {
  require @day is not none
  spec drink = (old @lemonade.glasses)[stock.cup].drink()
  claim if old @cup_refusal() is some(reason) { result == reason }
  claim (result is none)
    == (old @cup_refusal() is none and old @day?.order() is some(order) and matches(drink, order))
  claim if result is not none { identical(self, old self) }

  // The customer at the counter gets all that was in the cup, and nothing else, and goes.
  claim if result is none {
    @lemonade.has_emptied_only(stock.cup, old @lemonade)
      and identical(@lemonade.bucket, old @lemonade.bucket)
      and old @day is some(before)
      and before.order() is some(order)
      and @day is some(after)
      and identical(after.visits, before.visits + [Visit { order, drink }])
  }

  if @cup_refusal() is some(reason) { return reason }
  edit today = @day else panic("only the Stand has customers")
  if today.offer(@lemonade.glasses[stock.cup].drink()) is some(reason) { return reason }
  @lemonade.hand_over(stock.cup)
  none
}

pub fn Kitchen.tip_out(edit self) -> Refusal? {
  require @day is not none
  claim result == old @cup_refusal()
  claim if result is none {
    @lemonade.has_emptied_only(stock.cup, old @lemonade)
      and @lemonade.served == old @lemonade.served
  } else {
    identical(self, old self)
  }

  if @cup_refusal() is some(reason) { return reason }
  @lemonade.tip_out(stock.cup)
  none
}

pub fn Kitchen.sell_out(edit self) {
  claim @day?.coins() == old @day?.coins()

  if edit @day is some(today) { today.send_away() }
}

// Returns false, and does nothing, until the day's last customer has gone.
pub fn Kitchen.next_day(edit self) -> Bool {
  claim result == (old @day is some(before) and before.visits.size == 5)
  claim if not result { identical(self, old self) }
  claim if result {
    @lemonade.is_freshly_stocked()
      and old @day is some(before)
      and @day is some(after)
      and after.number == before.number + 1
      and after.coins() == 0
  }

  claim identical(@straw, old @straw) and @thumbs == old @thumbs
  claim glass.stand_alike(@lemonade.glasses, old @lemonade.glasses)

  today = @day else return false
  if not today.is_over() { return false }
  @day = Day(today.number + 1)
  @lemonade.restock()
  @bubbles = Bubbles()
  @is_mopping = false
  true
}
