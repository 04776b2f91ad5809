import ./room { point }
import ./tint { blue, yellow }

// The glass's inside runs from 242 to 358, and its rim is at 440.
fn one_glass(amount: glass.Amount) -> Lemonade {
  Lemonade(Tube(), [Glass { floor: point(300.0, 600.0), amount, tint: yellow }])
}

fn tip_at(y: F64) -> Opening {
  Opening { tip: point(300.0, y), outward: point(0.0, 1.0), glass: 0 }
}

fn Lemonade.throw(edit self, from: Point, speed: F64 = 0.0, lift: F64 = 0.0) {
  @falling.push(Drop { place: from, velocity: point(speed, -lift), tint: blue })
  @total += 1
  for _ in 0..2 * room.ticks_a_second { @rain() }
}

test "an end draws only while it's open and under the surface" {
  var lemonade = one_glass(100)
  lemonade.draw_in(:star, tip_at(564.0))
  lemonade.draw_in(:star, Opening { ..tip_at(590.0), cover: :thumb })
  lemonade.draw_in(:star, Opening { ..tip_at(590.0), glass: none })
  expect lemonade.tally().straw == 0
  lemonade.draw_in(:star, tip_at(566.0))
  expect lemonade.tally().straw == 1 and lemonade.glasses[0].amount == 99
}

test "a drop that falls into a glass is stirred in" {
  var lemonade = one_glass(1)
  lemonade.throw(point(300.0, 100.0))
  expect lemonade.glasses[0].amount == 2 and lemonade.glasses[0].tint.hue() == :green
}

test "a fast drop doesn't go through the bottom of an empty glass" {
  var lemonade = one_glass(0)
  lemonade.throw(point(300.0, -900.0))
  expect lemonade.glasses[0].amount == 1
}

test "a drop doesn't go through the side of a glass, from outside or inside" {
  var lemonade = one_glass(0)
  lemonade.throw(point(230.0, 460.0), speed: 900.0)
  expect lemonade.glasses[0].amount == 0 and lemonade.puddles[0].x < 242.0
  lemonade.throw(point(300.0, 460.0), speed: 900.0)
  expect lemonade.glasses[0].amount == 1
}

test "a fountain doesn't get into a glass from underneath" {
  var lemonade = one_glass(10)
  lemonade.throw(point(300.0, 640.0), lift: 900.0)
  expect lemonade.glasses[0].amount == 10 and lemonade.tally().puddles == 1
}

test "a full glass runs over" {
  var lemonade = one_glass(glass.capacity)
  lemonade.throw(point(310.0, 100.0))
  expect lemonade.glasses[0].amount == glass.capacity
  expect lemonade.puddles.size == 1 and lemonade.puddles[0].x > 358.0
}

test "puddles run together when they touch" {
  var lemonade = one_glass(0)
  for x in [600.0, 650.0, 900.0] { lemonade.throw(point(x, 100.0)) }
  expect lemonade.puddles.size == 3
  lemonade.throw(point(625.0, 100.0))
  lemonade.throw(point(635.0, 100.0))
  expect lemonade.puddles.map(it => it.amount) == [1, 4]
}

test "mopping stops when the table is dry or the glass is full" {
  var lemonade = one_glass(glass.capacity - 1)
  expect not lemonade.mop()
  for _ in 0..2 { lemonade.throw(point(600.0, 100.0)) }
  expect lemonade.mop()
  expect not lemonade.mop()
  expect lemonade.tally().puddles == 1
}

// Which of these glasses gets a blue drop that's mopped up.
fn mopped_into(contents: [(glass.Amount, Tint)]) -> Int? {
  glasses = contents.map(((amount, tint)) => Glass { floor: point(300.0, 600.0), amount, tint })
  var lemonade = Lemonade(Tube(), glasses)
  lemonade.throw(point(600.0, 100.0))
  _ = lemonade.mop()
  for i, was in glasses {
    if lemonade.glasses[i].amount > was.amount { return i }
  }

  none
}

test "mopping picks a glass of the same color, or else an empty one, or else any with room" {
  full = glass.capacity
  expect mopped_into([(9, yellow), (0, yellow), (9, blue)]) == 2
  expect mopped_into([(9, yellow), (full, blue), (0, yellow)]) == 2
  expect mopped_into([(full, blue), (9, yellow)]) == 1
  expect mopped_into([(full, blue), (full, yellow)]) is none

  // An empty glass has no color, whatever it last held.
  expect mopped_into([(0, blue), (9, blue)]) == 1
}
