import ./bending { expect_a_sound_straw }
import ./breath { sip }
import ./helpers { Move, amounts, drag, hold, make, run, set_cover }
import ./straw { joint_of }

test "every scene starts sound, and spills nothing if it's left alone" {
  var toy = each(Scene.all).lay()
  run(edit toy, 20.0)
  expect_a_sound_straw(toy.straw.joints)
  expect toy.straw.is_resting and toy.lemonade.puddles.is_empty()

  // Otherwise a puddle might have nowhere to be mopped to.
  expect toy.lemonade.total <= toy.lemonade.glasses.size * glass.capacity
}

test "every scene lays the total that its row gives" {
  scene = each(Scene.all)
  expect scene.lay().lemonade.total == scene.total
}

test "blowing chases five slugs into the empty glass" {
  var toy = chase()
  run(edit toy, 30.0)
  expect toy.lemonade.tube.slugs.map(it => it.drops[0]) == [pink, yellow, blue, pink, yellow]
  hold(edit toy, :star, :lips(:blow, :full), 4.0)
  expect amounts(toy)[3] == 65
}

test "bending the raised end down starts a siphon" {
  var toy = lucky_bend()
  run(edit toy, 5.0)
  expect amounts(toy)[2] == 160
  drag(edit toy, :joint(joint_of(:heart)), 1040.0, 540.0)
  run(edit toy, 25.0)
  expect amounts(toy)[0] == 0 and toy.lemonade.glasses[2].tint.hue() == :green
}

test "the seesaw's levels even out, and lifting one glass drains it into the other" {
  var toy = seesaw()
  run(edit toy, 90.0)
  expect (amounts(toy)[0] - amounts(toy)[2]).abs() <= 1
  drag(edit toy, :glass(0), 170.0, 340.0)
  run(edit toy, 20.0)
  expect amounts(toy)[0] == 0
}

test "the seesaw's numbers stop changing once it's level" {
  var toy = seesaw()
  run(edit toy, 120.0)
  level = amounts(toy)
  for _ in 0..50 {
    run(edit toy, 0.1)
    expect amounts(toy) == level
  }
}

test "the stand opens with three full glasses, a lower cup, and an empty straw that's in none" {
  var toy = stand()
  run(edit toy, 5.0)
  glasses = toy.lemonade.glasses
  expect amounts(toy) == [500, 500, 500, 0]
  expect glasses[..3].map(it => it.tint) == [pink, yellow, blue]
  expect glasses[..3].all(it => it.floor.y < glasses[3].floor.y)
  expect End.all.all(end => toy.opening(end).glass is none)
  expect Scene.all.all(it => (it.lay().day is none) == (it != :stand))
}

test "turning the snail left pours its slugs out" {
  var toy = snail()
  run(edit toy, 10.0)
  expect toy.lemonade.tube.slugs.size == 3
  toy.turning = :left
  run(edit toy, 20.0)
  expect toy.lemonade.tally().straw == 0 and amounts(toy)[1..4].sum() > 40
}

test "the siphon waits for a sip, and then empties its glass" {
  var toy = siphon()
  expect_a_sound_straw(toy.straw.joints)
  run(edit toy, 10.0)
  expect amounts(toy)[3] == 0
  hold(edit toy, :heart, :lips(:sip, :full), 3.0)
  run(edit toy, 20.0)
  expect amounts(toy) == [0, 240, 240, 420]
}

test "moving a glass while a siphon pours into it spills nothing" {
  var toy = siphon()
  drag(edit toy, :joint(joint_of(:heart)), 1020.0, 520.0)
  hold(edit toy, :heart, :lips(:sip, :full), 4.0)
  run(edit toy, 2.0)
  drag(edit toy, :glass(3), 1100.0, 600.0)
  expect amounts(toy)[3] > 0 and toy.lemonade.puddles.is_empty()
}

fn loop_count(toy: Kitchen) -> Int { coils.loops_in(toy.straw.joints).size }

test "loops are added until the slack runs out, and undone until there are none" {
  var toy = siphon()
  for count in 5..=7 {
    expect toy.add_loop()
    expect_ends_to_stay(edit toy)
    expect loop_count(toy) == count
  }

  expect not toy.add_loop()
  for count in reverse 4..7 {
    expect toy.remove_loop()
    expect_ends_to_stay(edit toy)
    expect loop_count(toy) == count
  }

  // From here on there's so much slack that the straw may flop across itself in new places.
  for _ in 0..10 {
    if toy.remove_loop() { expect_ends_to_stay(edit toy) }
  }

  expect loop_count(toy) == 0
}

test "the seesaw runs out of slack before a loop kinks it" {
  var toy = seesaw()
  for _ in 0..4 { expect toy.add_loop() }
  expect not toy.add_loop()
  run(edit toy, 3.0)
  expect_a_sound_straw(toy.straw.joints)
  expect toy.dipped_in(:star) == 0 and toy.dipped_in(:heart) == 2
}

test "with both ends in glasses, no loops or pulling apart leave it kinked or shaking" (
  loops: u8,
  heights: (u8, u8),
  last: Move,
) {
  set_time_limit(5m)
  var toy = seesaw()
  for _ in 0..loops % 8 { _ = toy.add_loop() }
  drag(edit toy, :glass(0), 0.0, F64(heights.0) * 3.0)
  drag(edit toy, :glass(2), room.width, F64(heights.1) * 3.0)
  make(edit toy, last)
  run(edit toy, 1.0)
  toy.let_go()
  toy.turning = none
  run(edit toy, 10.0)
  expect_a_sound_straw(toy.straw.joints)
  expect toy.straw.is_resting
}

test "an end that's held in a glass that's out of reach pulls the other out of its own" {
  (held, index, x) = each((End.star, 0, 85.0), (End.heart, 2, 1115.0))
  var toy = seesaw()
  for _ in 0..4 { expect toy.add_loop() }
  drag(edit toy, :joint(joint_of(held)), 600.0, 200.0)
  drag(edit toy, :glass(index), x, lowest_floor)
  toy.pull(:joint(joint_of(held)), point(x, lowest_floor))
  run(edit toy, 10.0)
  expect_a_sound_straw(toy.straw.joints)
  expect toy.opening(held).glass == index
}

test "a tug at the seesaw's straw leaves both ends in their glasses" {
  var toy = seesaw()
  drag(edit toy, :joint(each(30, 100, 170)), each(20.0, 1180.0), each(20.0, 650.0))
  expect toy.dipped_in(:star) == 0 and toy.dipped_in(:heart) == 2
}

test "a hairpin that's drawn between two glasses eases out, and leaves both ends in" {
  var toy = chase()
  toy.bend_along([point(383.0, 621.0), point(138.0, 522.0), point(650.0, 551.0)])
  run(edit toy, 6.0)
  expect toy.opening(:star).glass == 1 and toy.opening(:heart).glass == 2
  expect_a_sound_straw(toy.straw.joints)
}

fn expect_ends_to_stay(edit toy: Kitchen) {
  spout = toy.straw.tip(:heart)
  run(edit toy, 1.0)
  expect_a_sound_straw(toy.straw.joints)
  expect toy.dipped_in(:star) == 0 and (toy.straw.tip(:heart) - spout).length() < 10.0
}

test "a siphon goes on running while a loop is added" {
  var toy = siphon()
  hold(edit toy, :heart, :lips(:sip, :full), 4.0)
  expect toy.add_loop(joint: each(0, 60, 100, 200))
  run(edit toy, 25.0)
  expect amounts(toy)[0] == 0 and toy.lemonade.puddles.is_empty()
}

test "a puff toward the heart merges five close gulps into one" {
  var toy = siphon()
  toy.breath = sip(:heart)
  for _ in 0..5 {
    for (y, seconds) in [(300.0, 0.4), (205.0, 0.1)] {
      toy.pull(:joint(joint_of(:star)), point(140.0, y))
      run(edit toy, seconds)
    }
  }

  toy.breath = none
  drag(edit toy, :joint(joint_of(:star)), 140.0, 150.0)
  expect toy.lemonade.tube.slugs.size == 5
  hold(edit toy, :star, :lips(:blow, :full), 2.0)
  expect toy.lemonade.tube.slugs.size == 1 and toy.lemonade.tally().straw > 50
}

test "after any play in any scene, every drop lands and can be mopped up" (
  scene: Scene,
  moves: [Move; 6],
) {
  set_time_limit(5m)
  var toy = scene.lay()
  for move in moves {
    make(edit toy, move)
    run(edit toy, 0.4)
  }

  toy.let_go()
  toy.turning = none
  hold(edit toy, :star, :lips(:blow, :full), 1.0)
  for end in End.all { set_cover(edit toy, end, :thumb) }
  run(edit toy, 4.0)
  toy.is_mopping = true
  run(edit toy, 4.0)
  in_bucket = if scene == :stand { toy.lemonade.bucket.amount } else { 0 }
  expect amounts(toy).sum() + toy.lemonade.tally().straw + in_bucket == scene.total
  expect not toy.is_mopping
  expect toy.lemonade.tube.air.all(it => it.is_finite())
  expect toy.lemonade.tube.slugs.all(it => it.speed.is_finite())
}
