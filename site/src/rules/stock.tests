// Where the Stand's 1500 drops go in a day.
import ./day { Day }
import ./helpers { Move, amounts, drag, fresh_stand, hold, make, run }
import ./kitchen { Kitchen, drip_pink, fill_cup }
import ./lemonade { Tally }
import ./orders { Order }
import ./room { point }
import ./straw { joint_of }
import ./tube { End }

fn today(toy: Kitchen) -> Day { toy.day else panic("this is the Stand") }

test "an end in the cup, dipped or not, is the first reason, and a refusal changes nothing" {
  var toy = fresh_stand
  drag(edit toy, :joint(joint_of(each(End.all))), 760.0, each(520.0, 650.0))
  fill_cup(edit toy, pink: each(0, 100))
  before = copy toy
  expect toy.serve() == :end_in_cup and toy.tip_out() == :end_in_cup and toy == before
}

test "an end in another glass, or straw in front of the cup, stops nothing" {
  var toy = fresh_stand
  drag(edit toy, :joint(0), 310.0, 500.0)
  drag(edit toy, :joint(150), 760.0, 600.0)
  expect toy.lemonade.glasses[cup].surrounds(toy.straw.joints[150])
  fill_cup(edit toy, pink: 100)
  expect toy.serve() is none
}

test "an empty cup comes next, and then the color, and then the amount" {
  var toy = fresh_stand
  expect toy.serve() == :empty_cup and toy.tip_out() == :empty_cup
  fill_cup(edit toy, yellow: 10)
  expect toy.serve() == :wrong_color(:yellow, :pink)
  fill_cup(edit toy, pink: 50)
  before = copy toy
  expect toy.serve() == :too_little and toy == before
}

test "Tip out and Mop up fill the bucket, and leave the glasses and the order" {
  var toy = fresh_stand
  fill_cup(edit toy, blue: 70)
  for x in [640.0, 1000.0] { drip_pink(edit toy, point(x, 600.0), 15) }
  run(edit toy, 1.0)
  expect toy.tip_out() is none
  expect toy.lemonade.tally()
    == Tally { glasses: 1400, straw: 0, falling: 0, puddles: 30, bucket: 70 }
  toy.is_mopping = true
  run(edit toy, 1.0)
  expect toy.lemonade.tally()
    == Tally { glasses: 1400, straw: 0, falling: 0, puddles: 0, bucket: 100 }
  expect amounts(toy) == [470, 500, 430, 0]
  expect today(toy).order() == Order { amount: 100, hue: :pink } and today(toy).coins() == 0
}

test "drops that are still falling aren't served, and land in the emptied cup" {
  var toy = fresh_stand
  fill_cup(edit toy, pink: 100)
  drip_pink(edit toy, point(760.0, 520.0), 6)
  expect toy.serve() is none
  expect toy.lemonade.served == 100 and today(toy).coins() == 3
  run(edit toy, 1.0)
  expect amounts(toy) == [394, 500, 500, 6]
}

test "what the cup last held doesn't tint the next drink" {
  var toy = fresh_stand
  fill_cup(edit toy, yellow: 200, blue: 100)
  expect toy.tip_out() is none
  fill_cup(edit toy, pink: 100)
  expect toy.lemonade.glasses[cup].tint == tint.pink
}

test "Sold out sends the customer away unpaid, and leaves the cup" {
  var toy = fresh_stand
  fill_cup(edit toy, pink: 100)
  toy.sell_out()
  expect amounts(toy) == [400, 500, 500, 100] and today(toy).coins() == 0
  expect toy.serve() == :wrong_color(:pink, :blue)
}

test "day 1, filled exactly, takes 15 coins, and Next day keeps the straw, the glasses and a thumb" {
  var toy = fresh_stand
  for (pink, yellow, blue) in [(100, 0, 0), (0, 0, 60), (0, 60, 60), (75, 75, 0), (100, 0, 100)] {
    expect not toy.next_day()
    fill_cup(edit toy, pink: pink, yellow: yellow, blue: blue)
    expect toy.serve() is none
  }

  expect amounts(toy) == [225, 365, 280, 0] and toy.lemonade.served == 630
  expect today(toy).coins() == 15 and toy.add_loop()
  run(edit toy, 1.0)
  drag(edit toy, :glass(2), 560.0, 500.0)
  toy.thumbs.star = true
  before = copy toy
  expect toy.next_day()
  expect_a_fresh_day(toy, 2)
  expect toy.straw == before.straw and toy.thumbs == before.thumbs
  expect toy.place_of(:glass(2)) == point(560.0, 500.0)
}

fn expect_a_fresh_day(toy: Kitchen, number: Int) {
  expect toy.lemonade.tally() == Tally { glasses: 1500, straw: 0, falling: 0, puddles: 0 }
  expect amounts(toy) == [500, 500, 500, 0] and toy.day == Day(number)
  expect toy.lemonade.glasses[..3].map(it => it.tint) == [tint.pink, tint.yellow, tint.blue]
}

test "Next day clears the straw, the air, the table, the bucket and a spoiled glass" (last: Move) {
  set_time_limit(3m)
  var toy = fresh_stand
  for _ in 0..5 { toy.sell_out() }
  fill_cup(edit toy, blue: 50)
  expect toy.serve() == :no_customer and toy.tip_out() is none
  drip_pink(edit toy, point(500.0, 400.0), 20)
  drip_pink(edit toy, point(1000.0, 400.0), 20)
  drag(edit toy, :joint(0), 310.0, 560.0)
  hold(edit toy, :heart, :lips(:sip, :full), 0.5)
  make(edit toy, last)
  run(edit toy, 0.2)
  drip_pink(edit toy, point(1000.0, 400.0), 5)
  expect toy.next_day()
  expect_a_fresh_day(toy, 2)
  expect not toy.next_day()
}
