// These compare the lemonade's motion with answers from a physics textbook.
import math { tau }
import ./breath { Cover }
import ./lemonade { Lemonade }
import ./room { point }
import ./tint { blue, yellow }

// A straw that's folded at one joint into two upright legs. It's a valley if `slope` is negative.
fn folded(fold: Int, slope: F64) -> List<Point> {
  List.filled_by(201, i => point(F64(i) * 2.0, F64((i - fold).abs()) * slope * tube.pixels_a_drop))
}

fn ends_of(joints: [Point], star: Cover = :open, heart: Cover = :open) -> Both<Opening> {
  down = point(0.0, 1.0)
  Both {
    star: Opening { tip: joints[0], outward: down, cover: star },
    heart: Opening { tip: joints[200], outward: down, cover: heart },
  }
}

fn one_slug(from: Size, amount: Size) -> Lemonade {
  var inside = Tube()
  inside.load(from, amount, yellow)
  Lemonade(inside, [])
}

fn run(edit all: Lemonade, joints: [Point], ends: Both<Opening>, seconds: F64) {
  for _ in 0..(seconds / tick_seconds).to_int_clamped() { _ = all.tick(joints, ends) }
}

test "levels in a U bounce at a pendulum's rate, and end up even" {
  joints = folded(100, -1.0)
  var all = one_slug(75, 40)
  period = tau * ((40.0 + added_mass) * tube.pixels_a_drop / (2.0 * room.gravity)).sqrt()
  run(edit all, joints, ends_of(joints), period * 0.48)
  expect all.tube.slugs[0].speed > 0.0 and in_drops(all.tube.slugs[0].from) > 83.0
  run(edit all, joints, ends_of(joints), period * 0.04)
  expect all.tube.slugs[0].speed < 0.0
  run(edit all, joints, ends_of(joints), 25.0)
  expect in_drops(all.tube.slugs[0].from).is_near(80.0, 0.1)
}

test "air behind a thumb is squeezed as Boyle's law says" {
  joints = folded(0, 0.0)
  var all = one_slug(90, 10)
  run(edit all, joints, ends_of(joints, star: :lips(:blow, :full), heart: :thumb), 25.0)
  expect in_drops(all.tube.gap_at(:heart)).is_near(100.0 * 2600.0 / (2600.0 + 760.0), 0.5)
}

test "a thumb holds lemonade in an upright straw until it lets go" {
  joints = folded(0, 1.0)
  var all = one_slug(20, 10)
  run(edit all, joints, ends_of(joints, star: :thumb), 5.0)
  expect all.tally().straw == 10 and in_drops(all.tube.slugs[0].from) < 22.0
  run(edit all, joints, ends_of(joints), 5.0)
  expect all.tally().straw == 0
}

test "one slug pushes another through the air between them" {
  joints = folded(0, 0.0)
  var inside = Tube()
  inside.load(10, 8, yellow)
  inside.load(50, 8, blue)
  var all = Lemonade(inside, [])
  run(edit all, joints, ends_of(joints, star: :lips(:blow, :full)), 0.5)
  expect all.tube.slugs.size == 2 and in_drops(all.tube.slugs[1].from) > 70.0
}

test "two slugs that are squeezed together merge, and their colors mix" {
  joints = folded(0, 0.0)
  var inside = Tube()
  inside.load(10, 8, yellow)
  inside.load(30, 8, blue)
  var all = Lemonade(inside, [])
  run(edit all, joints, ends_of(joints, star: :lips(:blow, :full), heart: :thumb), 8.0)
  [slug] = all.tube.slugs else panic("they didn't merge")
  expect slug.drops.size == 16 and slug.drops.all(drop => drop.hue() == :green)
}

test "a slug that catches up with a moving one merges with it, whichever way they're going" {
  joints = folded(0, 0.0)
  (blown, first) = each((End.star, 5), (End.heart, 134))
  var inside = Tube()
  inside.load(first, 30, yellow)
  inside.load(first + 31, 30, blue)
  var all = Lemonade(inside, []), ends = ends_of(joints)
  ends.at(blown).cover = :lips(:blow, :full)
  run(edit all, joints, ends, 1.5)
  expect all.tube.slugs.map(it => it.drops.size) == [60]
}

test "she never swallows" {
  joints = folded(0, 0.0)
  var all = one_slug(100, 10)
  run(edit all, joints, ends_of(joints, heart: :lips(:sip, :full)), 3.0)
  expect all.tube.gap_at(:heart) <= 0 and all.tally().straw == 10
}

test "a full straw siphons only if its far end is below the surface" {
  (fold, is_below) = each((80, true), (120, false))
  joints = folded(fold, 0.3)
  var inside = Tube()
  inside.load(0, 200, yellow)
  var all = Lemonade(inside, [Glass { floor: joints[0] + point(0.0, 2.0), amount: 100 }])
  var ends = ends_of(joints)
  ends.star.glass = 0
  run(edit all, joints, ends, 25.0)
  expect all.glasses[0].amount == (if is_below { 0 } else { 276 })
}

test "lemonade rises in a dipped end to the glass's level, and blowing bubbles it out" {
  joints = folded(100, 1.0)
  var all = Lemonade(Tube(), [Glass { floor: joints[0] + point(0.0, 5.0), amount: 410 }])
  var ends = ends_of(joints)
  ends.star.glass = 0
  run(edit all, joints, ends, 20.0)
  level = curve.point_at(joints, in_drops(all.tube.slugs[0].to())).y
  expect level.is_near(all.glasses[0].surface(), 2.0)

  ends.heart.cover = :lips(:blow, :full)
  run(edit all, joints, ends, 1.0)
  for _ in 0..10 { expect all.tick(joints, ends).passed.star.bubbled > 0.0 }
  expect all.glasses[0].amount == 410
}

// The depths are closer together than one drop raises the surface, and span a drop in the straw.
test "lemonade comes to rest in a dipped end, at any depth and however little there is" {
  set_time_limit(3m)
  joints = folded(100, 1.0)
  end = each(End.all)
  var ends = ends_of(joints)
  ends.at(end).glass = 0
  ends.at(end.other()).cover = each(Cover.open, :thumb)
  floor = ends.at(end).tip + point(0.0, 0.25 * F64(each(1..=50)))
  var all = Lemonade(Tube(), [Glass { floor, amount: each(1, 60) }])
  run(edit all, joints, ends, 40.0)
  resting = all.tally()
  for _ in 0..5 * room.ticks_a_second {
    _ = all.tick(joints, ends)
    expect all.tally() == resting
  }
}
