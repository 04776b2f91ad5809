import ./helpers { Move, amounts, make }
import ./kitchen { Handle, fill_cup }
import ./room { point }
import ./sights { sight_in }
import ./straw { joint_of }
import ./stock

fn Tables.visit(edit self, scene: Scene, move: Move) -> List<Trick> {
  @go_to(scene)
  @play((edit toy) => make(edit toy, move))
  (breath, turning) = (@of(scene).toy.breath, @of(scene).toy.turning)
  var shown = List<Trick>()
  for _ in 0..60 { shown.append(@tick(breath, turning)) }
  @go_to(scene)
  shown
}

test "play at one table goes just the same, whatever she does at others in between" (
  scene: Scene,
  visits: [(Move, Scene, Move); 3],
) {
  set_time_limit(3m)
  var staying = Tables(), roaming = Tables()
  for (move, other, move_there) in visits {
    expect roaming.visit(scene, move) == staying.visit(scene, move)
    if other != scene { _ = roaming.visit(other, move_there) }
  }

  expect roaming.of(scene) == staying.of(scene)
  expect Scene.all.all(it => roaming.of(it).toy.lemonade.total == it.total)
}

// The Stand, once its last customer has gone.
fn at_closing_time() -> Tables {
  var all = Tables()
  all.go_to(:stand)
  for _ in 0..5 { all.play((edit toy) => toy.sell_out()) }
  all
}

fn Tables.run(edit self, seconds: Int, breath: Breath? = none) -> Set<Trick> {
  var shown = List<Trick>()
  for _ in 0..seconds * room.ticks_a_second { shown.append(@tick(breath, none)) }
  Set.of(shown)
}

fn Tables.drag(edit self, handle: Handle, x: F64, y: F64) {
  @play((edit toy) => toy.pull(handle, point(x, y)))
  @play((edit toy) => toy.let_go())
  _ = @run(2)
}

fn Tables.start_a_siphon_from_the_cup(edit self) {
  @drag(:glass(stock.cup), 760.0, 400.0)
  @drag(:joint(joint_of(:star)), 760.0, 400.0)
  @drag(:joint(joint_of(:heart)), 1000.0, 640.0)
  _ = @run(5, breath: :sip(:heart))
  _ = @run(1)
  expect sight_in(@of(:stand).toy) == :siphon
}

test "a siphon out of the cup earns its trick if it runs dry, but not if Next day clears it away" {
  presses_next_day = each(false, true)
  var all = at_closing_time()
  all.play((edit toy) => fill_cup(edit toy, pink: 400))
  all.start_a_siphon_from_the_cup()
  if presses_next_day { all.next_day() }

  // It makes no difference whether she's holding something meanwhile.
  if each(false, true) {
    all.play((edit toy) => toy.nudge(:glass(0), point(0.0, 20.0)))
  }

  expect all.run(20).has(:siphon) == not presses_next_day
  expect amounts(all.of(:stand).toy)[stock.cup] == 0
}

test "lemonade that Next day pours round an end earns no trick by itself" {
  set_time_limit(3m)
  (depth, has_thumb) = each((259.0, false), (259.0, true), (105.1, true))
  var all = at_closing_time()
  all.play((edit toy) => fill_cup(edit toy, pink: 500))
  all.drag(:glass(0), 120.0, 260.0)
  all.play((edit toy) => {
    toy.bend_along([
      point(160.0, depth),
      point(160.0, 80.0),
      point(220.0, 80.0),
      point(220.0, 380.0),
      point(1100.0, 400.0),
      point(1100.0, 640.0),
    ])
    toy.thumbs.heart = has_thumb
  })

  _ = all.run(3)
  all.next_day()
  shown = all.run(40)
  expect shown.is_empty() and amounts(all.of(:stand).toy)[0] < 500
}

test "tricks can be earned again as soon as she plays on" {
  var all = at_closing_time()
  all.drag(:joint(joint_of(:star)), 120.0, 560.0)
  all.next_day()
  expect all.run(2, breath: :blow(:heart)) == Set.of([Trick.bubbles])
}

test "Serve and Tip out don't finish a siphon out of the cup" {
  var all = Tables()
  all.go_to(:stand)
  all.play((edit toy) => fill_cup(edit toy, pink: 400))
  all.start_a_siphon_from_the_cup()

  // She snatches the star out, and presses at every tick.
  is_serving = each(true, false)
  while amounts(all.of(:stand).toy)[stock.cup] > 115 { _ = all.tick(none, none) }
  all.play((edit toy) => toy.pull(:joint(joint_of(:star)), point(760.0, 100.0)))
  for _ in 0..room.ticks_a_second {
    _ = all.play((edit toy) => if is_serving { toy.serve() } else { toy.tip_out() })
    expect not all.tick(none, none).has(:siphon)
  }

  counts = all.of(:stand).toy.lemonade.tally()
  expect (if is_serving { counts.served } else { counts.bucket }) >= 80
}
