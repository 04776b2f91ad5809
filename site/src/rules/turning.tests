// Turning alone never changes the straw's shape for good.
import math { tau }
import ./bending { expect_a_sound_straw, half_an_inch }
import ./breath { sip }
import ./curve { furthest_apart }
import ./helpers { Move, drag, make, run, somewhere }
import ./kitchen { Handle, Kitchen, Turn }
import ./room { point }
import ./scenes { Scene }
import ./spills { Puddle }
import ./tube { End }

const seconds_a_circle = tau / Turn.right.radians_a_second

test "five circles, with pauses, keep the chase's straw sound and bring it back" {
  set_time_limit(3m)
  way = each(Turn.all)
  var toy = Scene.chase.lay()
  before = copy toy.straw.joints
  for tick in 0..(5.0 * seconds_a_circle / room.tick_seconds).to_int_clamped() {
    toy.turning = way
    for _ in 0..(if tick % 300 == 0 { room.ticks_a_second } else { 1 }) {
      _ = toy.tick()
      toy.turning = none
      expect_a_sound_straw(toy.straw.joints)
      expect toy.lemonade.total == 1000
    }
  }

  run(edit toy, 1.0)
  expect furthest_apart(before, toy.straw.joints) < half_an_inch
}

// Turns right for this long, or left if it's negative.
fn turn(edit toy: Kitchen, seconds: F64) {
  toy.turning = if seconds < 0.0 { :left } else { :right }
  for _ in 0..(seconds.abs() / room.tick_seconds).round().to_int_clamped() { _ = toy.tick() }
  toy.turning = none
}

// A press lasts up to two seconds, and the pause after it up to one.
data Press { sixtieths: i8, ticks_paused: u8 }

fn expect_to_come_back(edit toy: Kitchen, presses: [Press], by_a_circle: Bool) {
  run(edit toy, 10.0)
  before = copy toy
  var turned = 0.0
  for press in presses {
    turn(edit toy, F64(press.sixtieths) / 60.0)
    turned += F64(press.sixtieths) / 60.0
    run(edit toy, F64(press.ticks_paused) * room.tick_seconds)
  }

  turn(edit toy, (if by_a_circle { seconds_a_circle } else { 0.0 }) - turned)
  run(edit toy, 2.0)
  expect furthest_apart(before.straw.joints, toy.straw.joints) < half_an_inch
  expect End.all.all(end => toy.opening(end).glass == before.opening(end).glass)
  expect toy.straw.is_resting
}

test "after any play in any scene, any turns that come back restore the straw" (
  scene: Scene,
  moves: [Move; 3],
  presses: [Press; 3],
  by_a_circle: Bool,
) {
  set_time_limit(5m)
  var toy = scene.lay()
  for move in moves {
    make(edit toy, move)
    run(edit toy, 0.4)
  }

  toy.let_go()
  toy.turning = none

  // If that left it squashed, this bend makes the shape its own.
  if moves.any(it => it is :turn(some(_))) { toy.nudge(:joint(100), point(20.0, 0.0)) }
  expect_to_come_back(edit toy, presses, by_a_circle)
}

test "any scribble is restored by any turns that come back" (
  line: [(u8, u8); 5],
  presses: [Press; 3],
  by_a_circle: Bool,
) {
  set_time_limit(5m)
  var toy = Scene.chase.lay()
  toy.bend_along(line.map(((x, y)) => room.within_reach(somewhere(x, y))))
  expect_to_come_back(edit toy, presses, by_a_circle)
}

test "a turn back that's a frame or two out still dips the star where it was" {
  var toy = Scene.siphon.lay()
  before = copy toy.straw.joints
  turn(edit toy, 1.0)
  turn(edit toy, -1.0 + F64(each(-2..=2)) / 60.0)
  run(edit toy, 1.0)
  expect furthest_apart(before, toy.straw.joints) < 1.0 and toy.dipped_in(:star) == 0
}

test "a squashed straw that's jiggled comes to rest, and still springs back" {
  var toy = Scene.siphon.lay()
  before = copy toy.straw.joints
  for seconds in [-0.8, -0.02, 0.02, 0.8] {
    turn(edit toy, seconds)
    run(edit toy, 10.0)
    expect toy.straw.is_resting
  }

  expect furthest_apart(before, toy.straw.joints) < half_an_inch
}

test "a straw that has room again has its own shape, even upside down" {
  var toy = Scene.chase.lay()
  from_the_star = toy.straw.joints.map(it => it - toy.straw.tip(:star))
  turn(edit toy, seconds_a_circle / 2.0)
  run(edit toy, 1.0)
  upside_down = from_the_star.map(it => toy.straw.tip(:star) - it)
  expect furthest_apart(upside_down, toy.straw.joints) < half_an_inch
}

test "a straw that she left leaning over a rim comes back leaning" {
  var toy = Scene.siphon.lay()
  drag(edit toy, :joint(30), 300.0, 650.0)
  expect_to_come_back(edit toy, [], true)
}

test "an end that comes back a hair too low is still in its glass" {
  var toy = Scene.seesaw.lay()
  for move in [Move.end(:star, 9, 11), :middle(8, 0, 0), :turn(none)] {
    make(edit toy, move)
    run(edit toy, 0.4)
  }

  toy.let_go()
  expect_to_come_back(edit toy, [], true)
  expect toy.dipped_in(:heart) == 2
}

test "a loop that the walls have rolled along the straw goes back too" {
  var toy = Scene.seesaw.lay()
  pulls = [none, none, some((157, point(296.13, 370.657))), some((0, point(34.219, 672.0)))]
  for pull in pulls {
    for _ in 0..2 { _ = toy.add_loop() }
    for _ in 0..130 { _ = toy.tick() }
    (joint, place) = pull else continue
    toy.pull(:joint(joint), place)
    toy.let_go()
    for _ in 0..200 { _ = toy.tick() }
  }

  run(edit toy, 5.0)
  before = copy toy.straw.joints
  for ticks in [239, 108, 158, -351, 151, -1310] {
    turn(edit toy, F64(ticks) * room.tick_seconds)
    run(edit toy, 3.0)
  }

  expect furthest_apart(before, toy.straw.joints) < half_an_inch
}

// The chase's straw is squashed, and its heart has stopped in the blue glass.
const seconds_to_blue = 0.75
const blue_glass = Handle.glass(2)

fn squashed() -> Kitchen {
  var toy = Scene.chase.lay()
  turn(edit toy, seconds_to_blue)
  run(edit toy, 3.0)
  toy
}

test "an end that stops in a glass stands up in it" {
  heart = squashed().opening(:heart)
  expect heart.glass == 2 and heart.outward.y > 0.99
}

type Bend = drag | arrow_key | add_loop | remove_loop | draw | move_its_glass

test "bending a squashed straw gives it a new shape, which the next turn keeps" {
  var toy = squashed()
  match each(Bend.all) {
    :drag => drag(edit toy, :joint(100), 700.0, 300.0)
    :arrow_key => toy.nudge(:joint(100), point(20.0, 0.0))
    :add_loop => expect toy.add_loop()
    :remove_loop => expect toy.remove_loop()
    :draw => toy.bend_along([point(600.0, 50.0), point(600.0, 400.0)])
    :move_its_glass => toy.nudge(blue_glass, point(20.0, 0.0))
  }

  expect_to_come_back(edit toy, [Press { sixtieths: -60, ticks_paused: 240 }], false)
  turn(edit toy, -seconds_to_blue)
  run(edit toy, 1.0)
  expect furthest_apart(Scene.chase.lay().straw.joints, toy.straw.joints) > 4.0 * half_an_inch
}

test "a squashed straw still springs back after another glass moves, or its own fails to" {
  var toy = squashed()
  (handle, down) = each((Handle.glass(0), -20.0), (blue_glass, 20.0))
  toy.nudge(handle, point(0.0, down))
  run(edit toy, 2.0)
  turn(edit toy, -seconds_to_blue)
  run(edit toy, 1.0)
  expect furthest_apart(Scene.chase.lay().straw.joints, toy.straw.joints) < half_an_inch
}

test "a squashed straw still springs back after undoing a loop is refused" {
  var toy = squashed()
  expect not toy.remove_loop(joint: 0)
  turn(edit toy, -seconds_to_blue)
  run(edit toy, 1.0)
  expect furthest_apart(Scene.chase.lay().straw.joints, toy.straw.joints) < half_an_inch
}

test "as the straw turns, every drop from an end that's in front of a glass makes a puddle" {
  set_time_limit(3m)
  var passing = 0
  for scene in Scene.all {
    for way in Turn.all {
      var toy = scene.lay()
      toy.breath = sip(:heart)
      run(edit toy, 4.0)
      toy.breath = none
      toy.turning = way
      for _ in 0..10 * room.ticks_a_second { passing += follow_passing_drops(edit toy) }
    }
  }

  expect passing > 0
}

// Takes a tick. If an end that's only passing a glass lets a drop go, this follows it down by
// itself. Returns how many did.
fn follow_passing_drops(edit toy: Kitchen) -> Int {
  events = toy.tick()
  End.all.count(end => {
    is_passing = toy.opening(end).glass is none
      and toy.lemonade.glasses.any(it => it.surrounds(toy.straw.tip(end)))
    if not (is_passing and events.passed.at(end).drop_left) { return false }
    drop = toy.lemonade.falling.last() else panic("it landed in the glass at once")
    var drops = [drop].list(), glasses = copy toy.lemonade.glasses, puddles = List<Puddle>()
    while not drops.is_empty() { drops = spills.rain(drops, edit glasses, edit puddles) }
    expect puddles.size == 1
    true
  })
}
