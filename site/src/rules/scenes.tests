import ./bending { expect_a_sound_straw }
import ./kitchen { amounts, hold, run }

test "the siphon waits for a sip, and then empties its glass" {
  var toy = siphon()
  expect_a_sound_straw(toy.straw.joints)
  run(edit toy, 10.0)
  expect amounts(toy)[3] == 0
  hold(edit toy, :heart, :sipping, 3.0)
  run(edit toy, 20.0)
  expect amounts(toy) == [0, 240, 240, 420]
}

fn loop_count(toy: Kitchen) -> Int { coils.loops_in(toy.straw.joints).size }

test "loops are added until the slack runs out, and undone until there are none" {
  var toy = siphon()
  for count in 5..=7 {
    expect toy.add_loop()
    expect_ends_to_stay(edit toy)
    expect loop_count(toy) == count
  }

  expect not toy.add_loop()
  for count in reverse 4..7 {
    expect toy.remove_loop()
    expect_ends_to_stay(edit toy)
    expect loop_count(toy) == count
  }

  // From here on there's so much slack that the straw may flop across itself in new places.
  for _ in 0..10 {
    if toy.remove_loop() { expect_ends_to_stay(edit toy) }
  }

  expect loop_count(toy) == 0
}

fn expect_ends_to_stay(edit toy: Kitchen) {
  spout = toy.straw.tip(:heart)
  run(edit toy, 1.0)
  expect_a_sound_straw(toy.straw.joints)
  expect toy.dipped_in(:star) == 0 and (toy.straw.tip(:heart) - spout).length() < 10.0
}

test "a siphon goes on running while a loop is added" {
  var toy = siphon()
  hold(edit toy, :heart, :sipping, 4.0)
  expect toy.add_loop(joint: each(0, 60, 100, 200))
  run(edit toy, 25.0)
  expect amounts(toy)[0] == 0 and toy.lemonade.puddles.is_empty()
}
