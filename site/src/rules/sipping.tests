// Sip fills the straw from any end that's open and under a surface, whatever is already in it.
import ./glass { Glass }
import ./kitchen { Kitchen, drag }
import ./lemonade { Lemonade }
import ./room { point }
import ./scenes { Scene }
import ./sights { sight_in }
import ./straw { Straw, joint_of }
import ./tube { Both, End, Tube }
import ./tint

fn is_full(toy: Kitchen) -> Bool {
  toy.lemonade.tube.slugs.size == 1 and toy.lemonade.tally().straw >= tube.length_in_drops
}

// She sips for as long as the other end is under a surface, and the straw has room.
fn expect_to_fill(edit toy: Kitchen, lips: End, is_gentle: Bool) {
  toy.thumbs = Both { star: false, heart: false }
  toy.thumbs.at(lips) = is_gentle
  toy.breath = :sip(lips)
  var ticks = 0
  while toy.dipped_in(lips.other()) is not none and not is_full(toy) {
    expect sight_in(toy) != :at_her_lips
    passed = toy.tick().passed.at(lips)
    expect not passed.drop_left
    ticks += 1
    expect ticks < 20 * room.ticks_a_second
  }

  for _ in 0..room.ticks_a_second {
    _ = toy.tick()
    if toy.dipped_in(lips.other()) is not none { expect sight_in(toy) == :at_her_lips }
  }
}

// Each pair is the air before a slug, and that slug's drops. They're loaded as far as they fit.
fn holding(slugs: [(u8, u8)]) -> Tube {
  var inside = Tube(), from = 0
  for (air, drops) in slugs {
    (start, amount) = (from + Int(air) % 64, 1 + Int(drops) % 32)
    if start + amount > tube.length_in_drops { break }
    inside.load(start, amount, tint.blue)
    from = start + amount
  }

  inside
}

test "whatever slugs are in the straw, and however high her lips are, Sip fills it" (
  scene: Scene,
  slugs: [(u8, u8); 6],
  lips: End,
  is_gentle: Bool,
  height: u8,
) {
  set_time_limit(5m)
  floor = point(if lips == :heart { 150.0 } else { 1050.0 }, kitchen.lowest_floor)
  var empty = Kitchen(scene.lay().straw, Lemonade(Tube(), []))
  drag(edit empty, :joint(joint_of(lips)), 600.0, 2.0 * F64(height))
  drag(edit empty, :joint(joint_of(lips.other())), floor.x, floor.y)
  var bent = Straw(empty.straw.joints)
  glasses = [Glass { floor, amount: 250 }]
  bent.settle(glasses)
  var toy = Kitchen(bent, Lemonade(holding(slugs), glasses))
  expect_to_fill(edit toy, lips, is_gentle)
}
