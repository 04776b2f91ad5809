// A gentle breath, played on the rules. Her thumb and her lips are at the heart, unless a test says
// otherwise.
import ./air
import ./breath { Breath, blow, sip }
import ./helpers { Move, amounts, drag, fresh_stand, make, run }
import ./kitchen { Kitchen, fill_cup }
import ./room { point, ticks_a_second }
import ./scenes { Scene }
import ./sights { sight_in }
import ./stock { cup }
import ./straw { joint_of }
import ./tube { Both, End, Tube, in_drops }

// These are the Stand's glasses.
const pink = 0
const yellow = 1
const blue = 2

fn with_a_thumb_on(end: End, take toy: Kitchen = fresh_stand) -> Kitchen {
  toy.thumbs.at(end) = true
  toy
}

fn in_the_straw(toy: Kitchen) -> Int { toy.lemonade.tally().straw }

// Lifts an end, carries it over a glass, and lowers it until it's `height` above the floor.
fn carry(edit toy: Kitchen, end: End, index: Int, height: F64) {
  floor = toy.place_of(:glass(index))
  for (x, y) in [(toy.straw.tip(end).x, 380.0), (floor.x, 380.0), (floor.x, floor.y - height)] {
    drag(edit toy, :joint(joint_of(end)), x, y)
  }
}

// Returns how many drops the straw has gained as she lets go.
fn breathe(edit toy: Kitchen, breath: Breath, seconds: F64) -> Int {
  before = in_the_straw(toy)
  toy.breath = breath
  run(edit toy, seconds)
  toy.breath = none
  in_the_straw(toy) - before
}

fn breathe_until(edit toy: Kitchen, breath: Breath, is_done: fn(Kitchen) -> Bool) {
  toy.breath = breath
  var ticks = 0
  while not is_done(toy) {
    _ = toy.tick()
    ticks += 1
    expect ticks < 12 * ticks_a_second
  }

  toy.breath = none
}

// Sips this many drops, and carries them to the cup. The star is then `height` above its floor.
fn fetch(edit toy: Kitchen, index: Int, drops: Int, height: F64) {
  carry(edit toy, :star, index, 0.0)
  breathe_until(edit toy, sip(:heart), it => in_the_straw(it) >= drops)
  carry(edit toy, :star, cup, height)
}

fn pour_to(edit toy: Kitchen, drops: Int) {
  breathe_until(edit toy, blow(:heart), it => amounts(it)[cup] >= drops)
  run(edit toy, 2.0)
}

test "a gentle sip draws 20 drops a second at either end, and stops when she lets go" {
  (lips, index) = each((End.heart, pink), (End.star, blue))
  var toy = with_a_thumb_on(lips)
  carry(edit toy, lips.other(), index, 0.0)
  expect 59 <= breathe(edit toy, sip(lips), 3.0) <= 61
  held = in_the_straw(toy)
  run(edit toy, 2.0)
  expect (in_the_straw(toy) - held).abs() <= 1
}

test "a gentle sip draws as much from a glass that's nearly empty" {
  var toy = with_a_thumb_on(:heart)
  fill_cup(edit toy, pink: 440)
  carry(edit toy, :star, pink, 0.0)
  expect 39 <= breathe(edit toy, sip(:heart), 2.0) <= 41
}

test "a gentle sip keeps its pace uphill and down, until the lemonade reaches her lips" {
  var toy = with_a_thumb_on(:heart, toy: Scene.siphon.lay())
  for _ in 0..9 { expect 19 <= breathe(edit toy, sip(:heart), 1.0) <= 21 }
  _ = breathe(edit toy, sip(:heart), 3.0)
  run(edit toy, 2.0)
  expect 200 <= in_the_straw(toy) <= 202 and amounts(toy)[1..] == [240, 240, 0]
}

test "each tap of Sip draws two drops or so" {
  var toy = with_a_thumb_on(:heart)
  carry(edit toy, :star, pink, 0.0)
  before = in_the_straw(toy)
  for taps in 1..=10 {
    _ = breathe(edit toy, sip(:heart), 0.1)
    run(edit toy, if taps == 1 { 2.0 } else { 0.9 })
    expect (in_the_straw(toy) - before - 2 * taps).abs() <= 1
  }
}

// The star is at the rim, well above the line, or under the lemonade.
test "she lets go as the cup shows 100, and is served" {
  var toy = with_a_thumb_on(:heart)
  fetch(edit toy, pink, 150, each(155.0, 100.0, 10.0))
  pour_to(edit toy, 100)
  expect 99 <= amounts(toy)[cup] <= 106
  drag(edit toy, :joint(joint_of(:star)), 760.0, 380.0)
  expect toy.serve() is none
}

test "she stops short at 80, and taps Blow up to the line" {
  var toy = with_a_thumb_on(:heart)
  fetch(edit toy, pink, 150, each(155.0, 100.0))
  pour_to(edit toy, 80)
  for _ in 0..8 {
    before = amounts(toy)[cup]
    _ = breathe(edit toy, blow(:heart), 0.1)
    run(edit toy, 1.0)
    expect 1 <= amounts(toy)[cup] - before <= 3
  }

  expect amounts(toy)[cup] >= 95
}

test "she mixes a green drink, and blows what's left of each color back" {
  var toy = with_a_thumb_on(:heart)
  for _ in 0..2 { toy.sell_out() }
  height_back = each(0.0, 158.0)
  for (index, level) in [(yellow, 56), (blue, 116)] {
    fetch(edit toy, index, 90, 120.0)
    pour_to(edit toy, level)
    carry(edit toy, :star, index, height_back)
    breathe_until(edit toy, blow(:heart), it => in_the_straw(it) == 0)
  }

  expect toy.serve() is none and toy.day?.coins() is some(2..=3)
}

test "she's at full strength as soon as her thumb is off, and gentle as soon as it's back" {
  var toy = with_a_thumb_on(:heart, toy: Scene.siphon.lay())
  for _ in 0..2 {
    expect 9 <= breathe(edit toy, sip(:heart), 0.5) <= 11
    toy.thumbs.heart = false

    // The pull is full from the first tick, though a long slug takes time to gather speed.
    expect breathe(edit toy, sip(:heart), 0.005) <= 1
    expect air.pressure_in(toy.lemonade.tube, 1).is_near(-560.0, 5.0)
    expect breathe(edit toy, sip(:heart), 0.5) >= 15
    toy.thumbs.heart = true
  }

  _ = breathe(edit toy, sip(:heart), 0.1)
  held = in_the_straw(toy)
  run(edit toy, 2.0)
  expect (in_the_straw(toy) - held).abs() <= 1
}

test "with only air to push, a gentle blow makes bubbles for as long as she holds it" {
  (lips, left) = (each(End.all), each(500, 60))
  var toy = with_a_thumb_on(lips)
  fill_cup(edit toy, blue: 500 - left)
  carry(edit toy, lips.other(), blue, 0.0)
  _ = breathe(edit toy, blow(lips), 1.0)
  toy.breath = blow(lips)
  for _ in 0..2 * ticks_a_second {
    _ = toy.tick()
    expect sight_in(toy) == :bubbles and amounts(toy)[blue] == left
  }

  toy.breath = none
  run(edit toy, 2.0)
  expect toy.bubbles.rising.is_empty() and in_the_straw(toy) <= 1
}

// Chase's slugs, once they've stopped swinging.
fn a_quiet_chase() -> Kitchen {
  var toy = Scene.chase.lay()
  run(edit toy, 20.0)
  toy
}

// How far the slug that's nearest an end is from it, in drops.
fn air_at(toy: Kitchen, end: End) -> F64 { in_drops(toy.lemonade.tube.gap_at(end)) }

test "against a thumb, a gentle blow squeezes the air no faster than its pace, until slugs merge" {
  lips = each(End.all)
  var toy = with_a_thumb_on(:star, toy: with_a_thumb_on(:heart, toy: a_quiet_chase()))
  (near, far) = (air_at(toy, lips), air_at(toy, lips.other()))
  _ = breathe(edit toy, blow(lips), 0.5)
  expect 5.0 < air_at(toy, lips) - near <= 10.0
  _ = breathe(edit toy, blow(lips), 3.0)
  expect air_at(toy, lips.other()) < far - 2.0
  _ = breathe(edit toy, blow(lips), 6.0)
  inside = toy.lemonade.tube
  expect inside.slugs.size < 5 and in_the_straw(toy) == 65
  expect air.pressure_in(inside, inside.pocket_at(lips)).is_near(760.0, 1.0)
}

test "a gentle sip of air leaves no pull for an end that's dipped just as she lets go" {
  var toy = with_a_thumb_on(:heart)
  toy.pull(:joint(joint_of(:star)), point(120.0, 430.0))
  breathe_until(edit toy, sip(:heart), it => it.straw.tip(:star).y > 420.0)
  expect air.pressure_in(toy.lemonade.tube, 0).abs() < 2.0
  run(edit toy, 2.0)
  expect in_the_straw(toy) <= 2
}

test "five slugs keep their air as they're led through the loops, and stay where she leaves them" {
  breath = each(blow(:star), sip(:star), blow(:heart), sip(:heart))
  var toy = with_a_thumb_on(breath.end, toy: a_quiet_chase())
  before = copy toy.lemonade.tube
  var gaps = Set<Int>()
  for _ in 0..4 {
    _ = breathe(edit toy, breath, 0.2)
    left = copy toy.lemonade.tube
    run(edit toy, 2.0)
    expect toy.lemonade.tube.slugs.map(it => it.from) == left.slugs.map(it => it.from)
    for pocket in 1..5 { expect left.air[pocket].is_near(before.air[pocket], 0.01) }
    gaps.add(left.gap(2) / tube.drop_length)
  }

  expect gaps.size > 1
}

test "swinging slugs that are sipped up against her lips don't spring back" {
  var toy = Scene.chase.lay()
  _ = breathe(edit toy, sip(:heart), 1.0)
  toy.thumbs.heart = true
  _ = breathe(edit toy, sip(:heart), each(0.005, 0.1, 3.0))
  left = copy toy.lemonade.tube
  run(edit toy, 2.0)
  expect toy.lemonade.tube.slugs.map(it => it.from) == left.slugs.map(it => it.from)
}

test "a gentle sip keeps its pace behind another slug and its air" {
  var toy = with_a_thumb_on(:heart)
  carry(edit toy, :star, yellow, 0.0)
  _ = breathe(edit toy, sip(:heart), 2.0)
  drag(edit toy, :joint(joint_of(:star)), 310.0, 380.0)
  _ = breathe(edit toy, sip(:heart), 3.0)
  carry(edit toy, :star, blue, 0.0)
  for _ in 0..3 { expect 19 <= breathe(edit toy, sip(:heart), 1.0) <= 21 }
  expect toy.lemonade.tube.slugs.size == 2
}

// How far the slugs have slid since then, in drops. The odd drop at an end may have come or gone.
fn furthest_slide(now: Tube, then: Tube) -> F64 {
  slides = now.slugs.filter(it => it.drops.size > 2).map(slug => {
    then.slugs.map(was => min((slug.from - was.from).abs(), (slug.to() - was.to()).abs())).min()
      else tube.length
  })

  in_drops(slides.max() else 0)
}

test "after any play, a gentle breath with the other end open leaves nothing to move the lemonade" (
  scene: Scene,
  moves: [Move; 4],
  breath: Breath,
  ticks: u8,
) {
  set_time_limit(5m)
  var toy = scene.lay()
  for move in moves {
    make(edit toy, move)
    run(edit toy, 0.5)
  }

  toy.leave()
  toy.thumbs = Both { star: breath.end == :star, heart: breath.end == :heart }
  run(edit toy, 5.0)

  // Her lips can't reach an end that's under lemonade.
  if toy.dipped_in(breath.end) is not none { return }
  _ = breathe(edit toy, breath, 0.1 + F64(ticks) / 100.0)
  (left, held) = (copy toy.lemonade.tube, in_the_straw(toy))
  for _ in 0..20 {
    run(edit toy, 0.1)
    expect (in_the_straw(toy) - held).abs() <= 1 and furthest_slide(toy.lemonade.tube, left) <= 1.0
  }
}

// These are where each slug ends, in hundredths of a drop from the star. They were recorded from
// the toy, and not worked out, so they notice any change to how a full breath feels.
test "without a thumb on the end at her lips, Sip and Blow move the slugs to their recorded places" {
  (scene, breath, far_thumb, expected) = each(
    (Scene.siphon, sip(:heart), false, "4647"),
    (Scene.chase, blow(:star), false, "5261 8548 11649 15031 18065"),
    (Scene.chase, blow(:star), true, "4474 7664 10681 13967 16882"),
    (Scene.snail, sip(:heart), true, "1394 6403 14220"),
  )

  var toy = scene.lay()
  toy.thumbs.at(breath.end.other()) = far_thumb
  _ = breathe(edit toy, breath, 0.5)
  run(edit toy, 0.5)
  expect toy.lemonade.tube.slugs.map(it => "{it.to() / 1000}").join(" ") == expected
}
