// Turning alone never changes the straw's shape for good.
import math { tau }
import ./bending { expect_a_sound_straw, furthest_move, half_an_inch }
import ./kitchen { Kitchen, Move, Turn, make, run, somewhere }
import ./room
import ./scenes { Scene }
import ./tube { End }

const seconds_a_circle = tau / Turn.right.radians_a_second

test "five circles, with pauses, keep the chase's straw sound and bring it back" {
  set_time_limit(3m)
  way = each(Turn.all)
  var toy = Scene.chase.lay()
  before = copy toy.straw.joints
  for tick in 0..(5.0 * seconds_a_circle / room.tick_seconds).to_int_clamped() {
    toy.turning = way
    for _ in 0..(if tick % 300 == 0 { room.ticks_a_second } else { 1 }) {
      _ = toy.tick()
      toy.turning = none
      expect_a_sound_straw(toy.straw.joints)
      expect toy.lemonade.total == 1000
    }
  }

  run(edit toy, 1.0)
  expect furthest_move(before, toy.straw.joints) < half_an_inch
}

// Turns right for this long, or left if it's negative.
fn turn(edit toy: Kitchen, seconds: F64) {
  toy.turning = if seconds < 0.0 { :left } else { :right }
  for _ in 0..(seconds.abs() / room.tick_seconds).round().to_int_clamped() { _ = toy.tick() }
  toy.turning = none
}

// A press lasts up to two seconds, and the pause after it up to one.
data Press { sixtieths: i8, ticks_paused: u8 }

fn expect_to_come_back(edit toy: Kitchen, presses: [Press], by_a_circle: Bool) {
  run(edit toy, 10.0)
  before = copy toy
  var turned = 0.0
  for press in presses {
    turn(edit toy, F64(press.sixtieths) / 60.0)
    turned += F64(press.sixtieths) / 60.0
    run(edit toy, F64(press.ticks_paused) * room.tick_seconds)
  }

  turn(edit toy, (if by_a_circle { seconds_a_circle } else { 0.0 }) - turned)
  run(edit toy, 2.0)
  expect furthest_move(before.straw.joints, toy.straw.joints) < half_an_inch
  expect End.all.all(end => toy.opening(end).glass == before.opening(end).glass)
  expect toy.straw.is_resting
}

test "after any play in any scene, any turns that come back restore the straw" (
  scene: Scene,
  moves: [Move; 3],
  presses: [Press; 3],
  by_a_circle: Bool,
) {
  set_time_limit(5m)
  var toy = scene.lay()
  for move in moves {
    make(edit toy, move)
    run(edit toy, 0.4)
  }

  toy.let_go()
  toy.turning = none
  expect_to_come_back(edit toy, presses, by_a_circle)
}

test "any scribble is restored by any turns that come back" (
  line: [(u8, u8); 5],
  presses: [Press; 3],
  by_a_circle: Bool,
) {
  set_time_limit(5m)
  var toy = Scene.chase.lay()
  toy.bend_along(line.map(((x, y)) => room.within_reach(somewhere(x, y))))
  expect_to_come_back(edit toy, presses, by_a_circle)
}
