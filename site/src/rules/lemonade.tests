import ./breath { Cover, Strength }
import ./helpers { expect_the_same_dyes }
import ./room { point }
import ./tint { blue, pink, yellow }

// These two put lemonade from a glass straight where another file's test needs it. They're here
// since only this module may move a drop.
pub fn pour(edit all: Lemonade, from: Int, into: Int, amount: Int) {
  for _ in 0..amount {
    all.glasses[from].amount -= 1
    expect all.glasses[into].add(all.glasses[from].tint)
  }
}

pub fn drip(edit all: Lemonade, from: Int, place: Point, amount: Int) {
  for _ in 0..amount {
    all.glasses[from].amount -= 1
    all.falling.push(Drop { place, velocity: point(0.0, 0.0), tint: all.glasses[from].tint })
  }
}

// The glass's inside runs from 242 to 358, and its rim is at 440.
fn one_glass(amount: glass.Amount) -> Lemonade {
  Lemonade(Tube(), [Glass { floor: point(300.0, 600.0), amount, tint: yellow }])
}

fn tip_at(y: F64) -> Opening {
  Opening { tip: point(300.0, y), outward: point(0.0, 1.0), glass: 0 }
}

fn Lemonade.throw(edit self, from: Point, speed: F64 = 0.0, lift: F64 = 0.0, color: Tint = blue) {
  @falling.push(Drop { place: from, velocity: point(speed, -lift), tint: color })
  @total += 1
  for _ in 0..2 * room.ticks_a_second { @rain() }
}

test "an end draws only while it's open and under the surface" {
  var lemonade = one_glass(100)
  expect not lemonade.draw_in(:star, tip_at(564.0))
  expect not lemonade.draw_in(:star, Opening { ..tip_at(590.0), cover: :thumb })
  expect not lemonade.draw_in(:star, Opening { ..tip_at(590.0), glass: none })
  expect lemonade.tally().straw == 0
  expect lemonade.draw_in(:star, tip_at(566.0))
  expect lemonade.tally().straw == 1 and lemonade.glasses[0].amount == 99
}

test "a drop that falls into a glass is stirred in" {
  var lemonade = one_glass(1)
  lemonade.throw(point(300.0, 100.0))
  expect lemonade.glasses[0].amount == 2 and lemonade.glasses[0].tint.hue() == :green
}

test "a fast drop doesn't go through the bottom of an empty glass" {
  var lemonade = one_glass(0)
  lemonade.throw(point(300.0, -900.0))
  expect lemonade.glasses[0].amount == 1
}

test "a drop doesn't go through the side of a glass, from outside or inside" {
  var lemonade = one_glass(0)
  lemonade.throw(point(230.0, 460.0), speed: 900.0)
  expect lemonade.glasses[0].amount == 0 and lemonade.puddles[0].x < 242.0
  lemonade.throw(point(300.0, 460.0), speed: 900.0)
  expect lemonade.glasses[0].amount == 1
}

test "a fountain doesn't get into a glass from underneath" {
  var lemonade = one_glass(10)
  lemonade.throw(point(300.0, 640.0), lift: 900.0)
  expect lemonade.glasses[0].amount == 10 and lemonade.tally().puddles == 1
}

// A point that's up to `reach` from the origin, each way.
fn spread(at: (i8, i8), reach: F64) -> Point { point(F64(at.0), F64(at.1)) * (reach / 128.0) }

// Between two moments, the one falling drop got in or out of the one glass only over its rim.
fn expect_no_leak(before: Lemonade, after: Lemonade) {
  if after.falling.is_empty() { return }
  (from, to) = (before.falling[0].place, after.falling[0].place)
  (was, now) = (before.glasses[0], after.glasses[0])
  expect was.surrounds(from) == now.surrounds(to) or from.y < was.rim() or to.y < now.rim()
}

test "however a drop and a glass move, the only way in or out is over the rim" (
  place: (i8, i8),
  velocity: (i8, i8),
  moves: [(i8, i8); 4],
) {
  var lemonade = one_glass(0)
  lemonade.move_glass(0, point(600.0, 400.0))
  start = point(600.0, 320.0) + spread(place, 120.0)
  lemonade.falling.push(Drop { place: start, velocity: spread(velocity, 600.0), tint: blue })
  lemonade.total += 1
  for move in moves {
    for _ in 0..10 {
      unmoved = copy lemonade
      lemonade.move_glass(0, unmoved.glasses[0].floor + spread(move, 6.0))
      expect_no_leak(unmoved, lemonade)
      unfallen = copy lemonade
      lemonade.rain()
      expect_no_leak(unfallen, lemonade)
    }
  }
}

test "an end pours into the glass that's round its tip only if it came in over the rim" (
  end: End,
  place: (i8, i8),
  heading: u8,
  strength: Strength,
  moves: [(i8, i8); 6],
) {
  came_over_rim = each(false, true)
  var inside = Tube()
  inside.load(if end == :star { 0 } else { 190 }, 10, blue)
  glasses = [430.0, 600.0, 770.0].map(x => Glass { floor: point(x, 500.0) })
  var lemonade = Lemonade(inside, glasses)
  offset = point(spread(place, 57.0).x, spread(place, 79.0).y - 80.0)

  // One that's in the glass points down, or it could squirt out over the rim.
  angle = if came_over_rim { 0.2 + F64(heading) / 100.0 } else { F64(heading) / 40.0 }
  var openings = Both { star: tip_at(0.0), heart: tip_at(0.0) }
  openings.at(end.other()) = Opening { ..tip_at(0.0), glass: none, cover: :lips(:blow, strength) }
  joints = List.filled_by(201, i => point(F64(i), 0.0))

  // Drops ride on the floor of an empty glass that's going down, and land once it stops.
  for move in moves.list() + [(0, 0)] {
    for _ in 0..room.ticks_a_second {
      lemonade.move_glass(1, lemonade.glasses[1].floor + spread(move, 0.03))
      openings.at(end) = Opening {
        tip: lemonade.glasses[1].floor + offset,
        outward: point(angle.cos(), angle.sin()),
        glass: if came_over_rim { 1 } else { none },
      }

      _ = lemonade.tick(joints, openings)
    }
  }

  (poured, spilled) = if came_over_rim { (10, 0) } else { (0, 10) }
  expect lemonade.tally() == Tally { glasses: poured, straw: 0, falling: 0, puddles: spilled }
}

test "a full glass runs over" {
  var lemonade = one_glass(glass.capacity)
  lemonade.throw(point(310.0, 100.0))
  expect lemonade.glasses[0].amount == glass.capacity
  expect lemonade.puddles.size == 1 and lemonade.puddles[0].x > 358.0
}

test "puddles run together when they touch" {
  var lemonade = one_glass(0)
  for x in [600.0, 650.0, 900.0] { lemonade.throw(point(x, 100.0)) }
  expect lemonade.puddles.size == 3
  lemonade.throw(point(625.0, 100.0))
  lemonade.throw(point(635.0, 100.0))
  expect lemonade.puddles.map(it => it.amount) == [1, 4]
}

test "a puddle that spreads over an older one runs together with it" {
  var lemonade = one_glass(0)
  lemonade.throw(point(650.0, 100.0), color: pink)
  for _ in 0..99 { lemonade.throw(point(600.0, 100.0)) }
  expect lemonade.puddles.map(it => it.amount) == [100]
}

test "mopping stops when the table is dry or the glass is full" {
  var lemonade = one_glass(glass.capacity - 1)
  expect not lemonade.mop()
  for _ in 0..2 { lemonade.throw(point(600.0, 100.0)) }
  expect lemonade.mop()
  expect not lemonade.mop()
  expect lemonade.tally().puddles == 1
}

// Which of these glasses gets a blue drop that's mopped up.
fn mopped_into(contents: [(glass.Amount, Tint)]) -> Int? {
  glasses = contents.map(((amount, tint)) => Glass { floor: point(300.0, 600.0), amount, tint })
  var lemonade = Lemonade(Tube(), glasses)
  lemonade.throw(point(600.0, 100.0))
  _ = lemonade.mop()
  for i, was in glasses {
    if lemonade.glasses[i].amount > was.amount { return i }
  }

  none
}

test "mopping picks a glass of the same color, or else an empty one, or else any with room" {
  full = glass.capacity
  expect mopped_into([(9, yellow), (0, yellow), (9, blue)]) == 2
  expect mopped_into([(9, yellow), (full, blue), (0, yellow)]) == 2
  expect mopped_into([(full, blue), (9, yellow)]) == 1
  expect mopped_into([(full, blue), (full, yellow)]) is none

  // An empty glass has no color, whatever it last held.
  expect mopped_into([(0, blue), (9, blue)]) == 1
}

test "puddles that run together mix in proportion" {
  var lemonade = one_glass(0)
  for color in [blue, blue, blue, pink] { lemonade.throw(point(600.0, 100.0), color: color) }
  expect lemonade.puddles == [Puddle { x: 600.0, amount: 4, tint: Tint { blue: 0.75, pink: 0.25 } }]
}

// One glass soon runs over, and one soon runs dry.
fn three_colors() -> Lemonade {
  var inside = Tube()
  for i, color in [blue, yellow, pink] { inside.load(10 + 80 * i, 15, color) }
  Lemonade(inside, [
    Glass { floor: point(200.0, 600.0), amount: glass.capacity - 2, tint: pink },
    Glass { floor: point(400.0, 600.0), amount: 200, tint: blue },
    Glass { floor: point(600.0, 600.0), amount: 3, tint: yellow },
  ])
}

// The fourth spot is bare table.
type Spot = Int where 0 <= it <= 3
data Pose { spot: Spot, is_raised: Bool = false, cover: Cover = :open }

fn Pose.opening(self) -> Opening {
  Opening {
    tip: point(200.0 + 200.0 * F64(@spot), if @is_raised { 400.0 } else { 598.0 }),
    outward: point(0.0, 1.0),
    cover: @cover,
    glass: if @is_raised or @spot == 3 { none } else { @spot },
  }
}

// The straw is level, so only her breath and the glasses' depths move anything.
fn Lemonade.pose_for_a_second(edit self, star: Pose, heart: Pose) {
  joints = List.filled_by(201, i => point(F64(i), 0.0))
  openings = Both { star: star.opening(), heart: heart.opening() }
  for _ in 0..room.ticks_a_second { _ = @tick(joints, openings) }
}

test "sipping from the blue glass fills the straw with blue" {
  var lemonade = Lemonade(Tube(), three_colors().glasses)
  (wet, dry) = (Pose { spot: 1 }, Pose { spot: 3, cover: :lips(:sip, :full) })
  (star, heart) = each((wet, dry), (dry, wet))
  lemonade.pose_for_a_second(star, heart)
  [slug] = lemonade.tube.slugs else panic("a steady sip makes one slug")
  expect slug.drops.size > 20 and slug.drops.all(it => it == blue)
  expect lemonade.glasses.map(it => Int(it.amount)) == [498, 200 - slug.drops.size, 3]
}

test "each dye is kept, through any sips, pours, spills and mopping" (poses: [(Pose, Pose); 6]) {
  var lemonade = three_colors()
  for (star, heart) in poses {
    lemonade.pose_for_a_second(star, heart)
    expect_the_same_dyes(three_colors(), lemonade)
  }

  // Whatever is left is blown onto the table, so that every run has something to mop.
  for _ in 0..6 {
    lemonade.pose_for_a_second(Pose { spot: 3, cover: :lips(:blow, :full) }, Pose { spot: 3 })
  }

  expect_the_same_dyes(three_colors(), lemonade)
  while lemonade.mop() {}
  expect_the_same_dyes(three_colors(), lemonade)
  expect lemonade.tally() == Tally { glasses: 746, straw: 0, falling: 0, puddles: 0 }
}
