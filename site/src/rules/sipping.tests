// Sip fills the straw from any end that's open and under a surface, whatever is already in it.
import ./breath { sip }
import ./glass { Glass }
import ./helpers { drag, hold, run }
import ./kitchen { Kitchen }
import ./lemonade { Lemonade }
import ./placing { lowest_floor }
import ./room { point }
import ./scenes { Scene }
import ./sights { sight_in }
import ./straw { Straw, joint_of }
import ./tube { Both, End, Tube }
import ./tint

fn is_full(toy: Kitchen) -> Bool {
  toy.lemonade.tube.slugs.size == 1 and End.all.all(end => toy.lemonade.tube.gap_at(end) <= 0)
}

// She sips until the straw is full, and only then is told to let go.
fn expect_to_fill(edit toy: Kitchen, lips: End, is_gentle: Bool) {
  toy.thumbs = Both { star: false, heart: false }
  toy.thumbs.at(lips) = is_gentle
  toy.breath = sip(lips)
  before = toy.lemonade.tally().straw
  var ticks = 0
  while not is_full(toy) {
    expect sight_in(toy) != :at_her_lips
    passed = toy.tick().passed.at(lips)
    expect not passed.drop_left
    ticks += 1
    expect ticks < 20 * room.ticks_a_second
  }

  gained = toy.lemonade.tally().straw - before
  if is_gentle {
    expect (gained - 20 * ticks / room.ticks_a_second).abs() <= 2
  }

  for _ in 0..room.ticks_a_second {
    _ = toy.tick()
    expect is_full(toy) and sight_in(toy) == :at_her_lips
  }
}

// Each pair is the air before a slug, and that slug's drops. They're loaded as far as they fit.
fn tube_of(slugs: [(u8, u8)]) -> Tube {
  var inside = Tube(), from = 0
  for (air, drops) in slugs {
    (start, amount) = (from + Int(air) % 64, 1 + Int(drops) % 32)
    if start + amount > tube.length_in_drops { break }
    inside.load(start, amount, tint.blue)
    from = start + amount
  }

  inside
}

test "whatever slugs are in the straw, and however high her lips are, Sip fills it" (
  scene: Scene,
  slugs: [(u8, u8); 6],
  lips: End,
  is_gentle: Bool,
  height: u8,
) {
  set_time_limit(5m)
  floor = point(if lips == :heart { 150.0 } else { 1050.0 }, lowest_floor)
  var empty = Kitchen(Straw(scene.lay().straw.joints), Lemonade(Tube(), []))
  drag(edit empty, :joint(joint_of(lips)), 600.0, 2.0 * F64(height))
  drag(edit empty, :joint(joint_of(lips.other())), floor.x, floor.y)
  var bent = Straw(empty.straw.joints)
  glasses = [Glass { floor, amount: 250 }]
  bent.settle(glasses)
  var toy = Kitchen(bent, Lemonade(tube_of(slugs), glasses))
  expect toy.dipped_in(lips.other()) == 0
  expect_to_fill(edit toy, lips, is_gentle)
}

test "a stray slug of blue is joined by all the pink that's sipped up behind it" {
  var toy = Scene.stand.lay()
  for place in [point(500.0, 559.0), point(860.0, 160.0)] {
    toy.pull(:joint(joint_of(:heart)), place)
    run(edit toy, 1.0)
  }

  drag(edit toy, :joint(joint_of(:star)), 120.0, 580.0)
  expect toy.lemonade.tube.slugs.size == 2
  puddles = copy toy.lemonade.puddles
  hold(edit toy, :heart, :lips(:sip, :full), 8.0)
  expect is_full(toy) and toy.lemonade.puddles == puddles
}

test "with the other end in the air or under a thumb, Sip stops at her lips" {
  (is_gentle, is_dipped) = (each(false, true), each(false, true))
  var toy = Scene.chase.lay()
  if is_dipped { drag(edit toy, :joint(joint_of(:star)), 170.0, 540.0) }
  toy.thumbs = Both { star: is_dipped, heart: is_gentle }
  toy.breath = sip(:heart)
  run(edit toy, 10.0)
  held = toy.lemonade.tally().straw
  run(edit toy, 5.0)
  expect toy.lemonade.tally().straw == held and toy.lemonade.tube.slugs.size >= 5
  expect sight_in(toy) == :at_her_lips
}
