import ./bending { expect_a_sound_straw }
import ./kitchen { amounts, hold, run }

test "the siphon waits for a sip, and then empties its glass" {
  var toy = siphon()
  expect_a_sound_straw(toy.straw.joints)
  run(edit toy, 10.0)
  expect amounts(toy)[3] == 0
  hold(edit toy, :heart, :sipping, 3.0)
  run(edit toy, 20.0)
  expect amounts(toy) == [0, 240, 240, 420]
}
