// Turning alone never changes the straw's shape for good.
import math { tau }
import ./bending { expect_a_sound_straw, furthest_move, half_an_inch }
import ./kitchen { Kitchen, Turn, run }
import ./room
import ./scenes { Scene }

const seconds_a_circle = tau / Turn.right.radians_a_second

test "five circles, with pauses, keep the chase's straw sound and bring it back" {
  set_time_limit(3m)
  way = each(Turn.all)
  var toy = Scene.chase.lay()
  before = copy toy.straw.joints
  for tick in 0..(5.0 * seconds_a_circle / room.tick_seconds).to_int_clamped() {
    toy.turning = way
    for _ in 0..(if tick % 300 == 0 { room.ticks_a_second } else { 1 }) {
      _ = toy.tick()
      toy.turning = none
      expect_a_sound_straw(toy.straw.joints)
      expect toy.lemonade.total == 1000
    }
  }

  run(edit toy, 1.0)
  expect furthest_move(before, toy.straw.joints) < half_an_inch
}
