// Left alone, the lemonade always comes to rest.
import ./glass { Glass }
import ./helpers { Move, make, run }
import ./kitchen { Kitchen }
import ./lemonade { Lemonade }
import ./room { point, ticks_a_second }
import ./scenes { Scene }
import ./straw { Straw, joint_of }
import ./tint
import ./tube { Both, End, Tube }
import ./coils
import ./curve

// Expects ten seconds on end in which no slug moves and no count changes. A seesaw can take
// minutes.
fn expect_rest(edit toy: Kitchen) {
  var ticks = 0, quiet_ticks = 0
  while quiet_ticks < 10 * ticks_a_second {
    (counts, places) = (toy.lemonade.tally(), toy.lemonade.tube.slugs.map(it => it.from))
    _ = toy.tick()
    is_quiet = toy.lemonade.tally() == counts
      and counts.falling == 0
      and toy.lemonade.tube.slugs.map(it => it.from) == places
    quiet_ticks = if is_quiet { quiet_ticks + 1 } else { 0 }
    ticks += 1
    expect ticks < 300 * ticks_a_second
  }
}

test "after any play in any scene, the lemonade comes to rest" (
  scene: Scene,
  moves: [Move; 5],
  to_the_bottom: Both<u8?>,
) {
  set_time_limit(5m)
  var toy = scene.lay()
  for move in moves {
    make(edit toy, move)
    run(edit toy, 0.6)
  }

  toy.leave()
  for end in End.all {
    index = Int(to_the_bottom.at(end) else continue) % toy.lemonade.glasses.size
    toy.pull(:joint(joint_of(end)), toy.place_of(:glass(index)))
    run(edit toy, 0.5)
  }

  toy.let_go()
  expect_rest(edit toy)
}

// The straw is an arch, whose ends stand near the bottom of one glass or of two. Those are all but
// empty, and their floors are within a drop's length, so the last drop often hangs in the balance.
data Arch {
  amounts: Both<u8>,
  heights: Both<u8> = Both { star: 0, heart: 0 },
  step: i8 = 0,
  shares_a_glass: Bool,
  thumb: End? = none,
  slug: (End, u8),
}

fn Arch.lay(self) -> Kitchen {
  floors = [point(300.0, 600.0), point(900.0, 600.0 + F64(@step) / 10.0)]
  glasses =
    End.all.map(end => Glass { floor: floors[Int(end)], amount: Int(@amounts.at(end) % 16) })
  star = floors[0] - point(30.0, F64(@heights.star % 16) / 2.0)
  heart = floors[if @shares_a_glass { 0 } else { 1 }] - point(-30.0, F64(@heights.heart % 16) / 2.0)
  line = [star, point(100.0, 100.0), point(1100.0, 100.0), heart]
  var bent = Straw(coils.wound_along(curve.rounded(line)))
  bent.settle(glasses)

  var inside = Tube()
  drops = if @slug.1 >= 128 { tube.length_in_drops } else { 1 + Int(@slug.1) % 12 }
  inside.load(if @slug.0 == :star { 0 } else { tube.length_in_drops - drops }, drops, tint.pink)
  var toy = Kitchen(bent, Lemonade(inside, glasses))
  if @thumb is some(end) { toy.thumbs.at(end) = true }
  expect End.all.all(end => toy.opening(end).glass is not none)
  toy
}

test "the last few drops in a glass come to rest, whatever is in the straw" (arch: Arch) {
  set_time_limit(5m)
  var toy = arch.lay()
  expect_rest(edit toy)
}

test "a last drop comes to rest between two glasses, and between two ends in one" {
  var toy = each(
    Arch {
      amounts: Both { star: 0, heart: 1 },
      step: -5,
      shares_a_glass: false,
      slug: (:star, 128),
    },
    Arch { amounts: Both { star: 1, heart: 0 }, shares_a_glass: true, slug: (:star, 2) },
  ).lay()

  expect_rest(edit toy)
}
