// A glass's floor stops an end that has come in over its rim.
import ./bending { expect_a_sound_straw }
import ./glass { Glass }
import ./helpers { drag, run }
import ./kitchen { Handle, Kitchen }
import ./placing { lowest_floor }
import ./room { point }
import ./scenes { Scene }
import ./straw { joint_of }
import ./tube { End }

// Lets ticks pass, in none of which an end that's in a glass drops out under it.
fn watch(edit toy: Kitchen, end: End, ticks: Int) {
  for _ in 0..ticks {
    was_in = toy.opening(end).glass
    _ = toy.tick()
    holder = toy.lemonade.glasses[was_in else continue]
    tip = toy.straw.tip(end)
    expect tip.y <= holder.floor.y or not (holder.left() <= tip.x <= holder.right())
  }
}

// She goes down in steps, which are arrow keys or else a drag's moves of any length.
data Push { is_by_keys: Bool, stride: u8, ticks_paused: u8 }

fn push_down(edit toy: Kitchen, end: End, handle: Handle, push: Push) {
  var place = toy.place_of(handle)
  while place.y < room.height {
    move = point(0.0, if push.is_by_keys { 20.0 } else { 10.0 + 3.0 * F64(push.stride) })
    place += move
    if push.is_by_keys { toy.nudge(handle, move) } else { toy.pull(handle, place) }
    watch(edit toy, end, Int(push.ticks_paused) % 64)
  }

  toy.let_go()

  // An end that was curled can take a few seconds to straighten.
  watch(edit toy, end, 8 * room.ticks_a_second)
}

// Raises a glass, and leaves an end hanging over it. Returns the glass's index.
fn hang_over_a_glass(edit toy: Kitchen, end: End, choice: u8, raised: u8, aside: i8) -> Int {
  index = Int(choice) % toy.lemonade.glasses.size
  drag(edit toy, :glass(index), toy.place_of(:glass(index)).x, lowest_floor - F64(raised))
  chosen = toy.lemonade.glasses[index]
  x = chosen.floor.x + F64(aside) / 128.0 * (glass.half_width - 2.0)
  for y in [chosen.rim() - 150.0, chosen.rim() - 20.0] {
    drag(edit toy, :joint(joint_of(end)), x, y)
  }

  index
}

test "however fast and far an end is pushed down into a glass, it rests on the floor" (
  scene: Scene,
  end: End,
  over: (u8, u8, i8),
  push: Push,
) {
  set_time_limit(5m)
  var toy = scene.lay()
  index = hang_over_a_glass(edit toy, end, over.0, over.1, over.2)
  push_down(edit toy, end, :joint(joint_of(end)), push)
  floor = toy.place_of(:glass(index))
  expect toy.opening(end).glass == index and toy.straw.tip(end).y > floor.y - 5.0

  toy.nudge(:joint(joint_of(end)), point(0.0, -20.0))
  run(edit toy, 0.5)
  expect toy.straw.tip(end).y < floor.y - 15.0
}

test "an end that's pushed down by the straw above it doesn't go through the floor either" (
  scene: Scene,
  end: End,
  over: (u8, u8, i8),
  inset: u8,
  push: Push,
) {
  set_time_limit(5m)
  var toy = scene.lay()
  _ = hang_over_a_glass(edit toy, end, over.0, over.1, over.2)
  push_down(edit toy, end, :joint(joint_of(end, inset: 1 + Int(inset) % 30)), push)
  expect_a_sound_straw(toy.straw.joints)
}

test "an end that has a loop at its very tip straightens, and gets to the floor" {
  var toy = Scene.snail.lay()
  index = hang_over_a_glass(edit toy, :star, 0, 11, 7)
  push = Push { is_by_keys: false, stride: 0, ticks_paused: 0 }
  push_down(edit toy, :star, :joint(joint_of(:star)), push)
  expect toy.straw.tip(:star).y > toy.place_of(:glass(index)).y - 5.0
  expect_a_sound_straw(toy.straw.joints)
}

// The pink glass's inside runs from 62 to 178, and from its rim at 420 down to 580.
test "an end that the floor has stopped comes out upward or sideways, in the same drag" {
  (handle, way_out) = (Handle.joint(each(0, 6)), each(point(120.0, 250.0), point(230.0, 700.0)))
  var toy = Scene.stand.lay()
  toy.pull(handle, point(120.0, 700.0))
  run(edit toy, 1.0)
  expect toy.dipped_in(:star) == 0 and toy.straw.tip(:star).y > 575.0
  toy.pull(handle, way_out)
  run(edit toy, 1.0)
  expect toy.opening(:star).glass is none
  expect (toy.place_of(handle) - room.within_reach(way_out)).length() < 10.0
}

test "an end that has hopped into a glass from just under it is stopped by the floor too" {
  var toy = Scene.stand.lay()
  for (x, y) in [(215.0, 380.0), (215.0, 620.0), (120.0, 620.0), (120.0, 700.0)] {
    toy.pull(:joint(joint_of(:star)), point(x, y))
    watch(edit toy, :star, room.ticks_a_second)
  }

  expect toy.dipped_in(:star) == 0
}
