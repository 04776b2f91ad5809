import ./bending { expect_a_sound_straw, wavy }
import ./breath { blow }
import ./helpers { Move, amounts, drag, hold, make, run, somewhere }
import ./lemonade { drip, pour }
import ./placing { highest_floor, lowest_floor }
import ./room { point }
import ./straw { joint_of }
import ./tube { Tube }

// Other files' tests use these two, which are here since only this module may edit `lemonade`.

// Adds to the Stand's cup, straight from its glasses.
pub fn fill_cup(edit toy: Kitchen, pink: Int = 0, yellow: Int = 0, blue: Int = 0) {
  for index, amount in [pink, yellow, blue] { pour(edit toy.lemonade, index, stock.cup, amount) }
}

pub fn drip_pink(edit toy: Kitchen, place: Point, amount: Int) {
  drip(edit toy.lemonade, 0, place, amount)
}

const star = Handle.joint(joint_of(:star))
const heart = Handle.joint(joint_of(:heart))

fn two_glasses() -> Kitchen {
  high = Glass { floor: point(200.0, 500.0), amount: 400 }
  low = Glass { floor: point(900.0, lowest_floor) }
  Kitchen(Straw(wavy()), Lemonade(Tube(), [high, low]))
}

test "an end that's dragged into a glass goes over its rim, from any side" {
  var toy = two_glasses()
  drag(edit toy, star, each(30.0, 200.0, 500.0), each(100.0, 450.0, 650.0))
  drag(edit toy, star, 200.0, 480.0)
  expect toy.dipped_in(:star) == 0
  expect_a_sound_straw(toy.straw.joints)
}

test "an end that's drawn to a place is dipped just if one that's dragged there sideways is" {
  set_time_limit(3m)
  end = each(End.all)
  place = point(each(135.0, 145.0, 200.0, 255.0), each(350.0, 450.0, 502.0, 548.0, 560.0))
  var dragged = two_glasses(), drawn = two_glasses()
  for x in [400.0, place.x] { drag(edit dragged, :joint(joint_of(end)), x, place.y) }
  line = [place, point(place.x, 100.0), point(900.0, 100.0)]
  drawn.bend_along(if end == :star { line.list() } else { line.reversed() })
  run(edit drawn, 1.5)
  expect drawn.dipped_in(end) == dragged.dipped_in(end)
}

test "a loose end is dipped by a glass that's slid over it, right down to the glass's base" {
  var toy = two_glasses()
  drag(edit toy, star, 450.0, each(400.0, 499.0, 502.0, 510.0))
  drag(edit toy, :glass(0), 450.0, 500.0)
  expect toy.dipped_in(:star) == 0
}

test "a dipped end stays in its glass when the straw or the glass is moved" {
  var toy = two_glasses()
  drag(edit toy, star, 200.0, 480.0)
  drag(edit toy, each(heart, :joint(40), :glass(0)), each(30.0, 700.0), each(30.0, 650.0))
  expect toy.dipped_in(:star) == 0
  expect_a_sound_straw(toy.straw.joints)
}

test "a glass stops at its neighbor, the wall and the table" {
  var toy = two_glasses()
  drag(edit toy, :glass(0), 1100.0, 900.0)
  expect toy.place_of(:glass(0)) == point(730.0, lowest_floor)
  drag(edit toy, :glass(1), 1300.0, 0.0)
  expect toy.place_of(:glass(1)) == point(1115.0, highest_floor)
  drag(edit toy, :glass(0), -100.0, 400.0)
  expect toy.place_of(:glass(0)) == point(85.0, 400.0)
  drag(edit toy, :glass(1), -100.0, 400.0)
  expect toy.place_of(:glass(1)) == point(255.0, 400.0)
}

table Arrow | move: Point {
  left      | point(-20.0, 0.0)
  right     | point(20.0, 0.0)
  up        | point(0.0, -20.0)
  down      | point(0.0, 20.0)
}

test "after any nudges, the next one goes as far as it would after a pause" (
  runs: [(Arrow, u8); 2],
  last: Arrow,
  is_glass: Bool,
) {
  set_time_limit(3m)
  var toy = two_glasses()
  handle = if is_glass { Handle.glass(0) } else { star }
  drag(edit toy, star, 200.0, 480.0)
  for (arrow, presses) in runs {
    for _ in 0..presses % 24 {
      toy.nudge(handle, arrow.move)
      run(edit toy, 0.1)
    }
  }

  var rested = copy toy
  run(edit rested, 1.5)
  rested.nudge(handle, last.move)
  toy.nudge(handle, last.move)
  run(edit rested, 0.5)
  run(edit toy, 0.5)
  shortfall = (rested.place_of(handle) - toy.place_of(handle)).dot(last.move.normalize_or_zero())
  expect shortfall < 2.0
}

test "a sip starts a siphon that takes the very last drop" {
  var toy = two_glasses()
  drag(edit toy, star, 200.0, 520.0)
  drag(edit toy, :glass(0), 200.0, 300.0)
  drag(edit toy, heart, 900.0, 510.0)
  hold(edit toy, :heart, :lips(:sip, :full), 5.0)
  run(edit toy, 25.0)
  expect amounts(toy)[0] == 0 and toy.lemonade.puddles.is_empty()
}

test "she can't blow into an end that's under lemonade" {
  var toy = two_glasses()
  drag(edit toy, star, 200.0, 480.0)
  toy.breath = blow(:star)
  expect toy.opening(:star).cover == :open
  toy.breath = blow(:heart)
  expect toy.opening(:heart).cover == :lips(:blow, :full)
}

test "however it's played with, the straw stays sound and comes to rest" (moves: [Move; 8]) {
  set_time_limit(5m)
  var toy = two_glasses()
  drag(edit toy, star, 200.0, 480.0)
  for move in moves {
    make(edit toy, move)
    run(edit toy, 0.4)
  }

  toy.let_go()
  toy.turning = none
  run(edit toy, 10.0)
  expect toy.straw.is_resting
  expect_a_sound_straw(toy.straw.joints)
}

test "any scribble makes a sound straw" (first: [(u8, u8); 2], rest: List<(u8, u8)>) {
  set_time_limit(5m)
  var toy = two_glasses()
  toy.bend_along((first.list() + rest).map(((x, y)) => room.within_reach(somewhere(x, y))))
  run(edit toy, 5.0)
  expect_a_sound_straw(toy.straw.joints)
}

test "turning right after a drag doesn't snatch the straw back afterward" {
  var toy = two_glasses()
  toy.pull(:joint(30), point(300.0, 200.0))
  toy.let_go()
  toy.turning = :left
  run(edit toy, 1.0)
  toy.turning = none
  turned = toy.straw.joints[30]
  run(edit toy, 2.0)
  expect (toy.straw.joints[30] - turned).length() < 20.0
}
