import ./breath { blow }
import ./helpers { Move, Show, amounts, drag, hold, make, run, show_at }
import ./kitchen { fill_cup }
import ./room { point }
import ./sights { sight_in }
import ./straw { joint_of }
import ./stock

fn Tables.visit(edit self, scene: Scene, move: Move) -> List<Trick> {
  @go_to(scene)
  @play((edit toy) => make(edit toy, move))
  (breath, turning) = (@of(scene).toy.breath, @of(scene).toy.turning)
  var shown = List<Trick>()
  for _ in 0..60 { shown.append(@tick(breath, turning)) }
  @go_to(scene)
  shown
}

test "play at one table goes just the same, whatever she does at others in between" (
  scene: Scene,
  visits: [(Move, Scene, Move); 3],
) {
  set_time_limit(3m)
  var staying = Tables(), roaming = Tables()
  for (move, other, move_there) in visits {
    expect roaming.visit(scene, move) == staying.visit(scene, move)
    if other != scene { _ = roaming.visit(other, move_there) }
  }

  expect roaming.of(scene) == staying.of(scene)
  expect Scene.all.all(it => roaming.of(it).toy.lemonade.total == it.total)
}

// The Stand, once its last customer has gone.
fn at_closing_time() -> Show {
  var show = show_at(:stand)
  for _ in 0..5 { show.play((edit toy) => toy.sell_out()) }
  show
}

fn tricks_in_the_next(edit show: Show, seconds: F64) -> Set<Trick> {
  show.seen.clear()
  run(edit show, seconds)
  show.seen
}

fn start_a_siphon_from_the_cup(edit show: Show) {
  drag(edit show, :glass(stock.cup), 760.0, 400.0, seconds: 2.0)
  drag(edit show, :joint(joint_of(:star)), 760.0, 400.0, seconds: 2.0)
  drag(edit show, :joint(joint_of(:heart)), 1000.0, 640.0, seconds: 2.0)
  hold(edit show, :heart, :lips(:sip, :full), 5.0)
  run(edit show, 1.0)
  expect sight_in(show.toy()) == :siphon
}

test "a siphon out of the cup earns its trick if it runs dry, but not if Next day clears it away" {
  presses_next_day = each(false, true)
  var show = at_closing_time()
  show.play((edit toy) => fill_cup(edit toy, pink: 400))
  start_a_siphon_from_the_cup(edit show)
  if presses_next_day { show.tables.next_day() }

  // It makes no difference whether she's holding something meanwhile.
  if each(false, true) {
    show.play((edit toy) => toy.nudge(:glass(0), point(0.0, 20.0)))
  }

  expect tricks_in_the_next(edit show, 20.0).has(:siphon) == not presses_next_day
  expect amounts(show.toy())[stock.cup] == 0
}

test "lemonade that Next day pours round an end earns no trick by itself" {
  set_time_limit(3m)
  (depth, has_thumb) = each((259.0, false), (259.0, true), (105.1, true))
  var show = at_closing_time()
  show.play((edit toy) => fill_cup(edit toy, pink: 500))
  drag(edit show, :glass(0), 120.0, 260.0, seconds: 2.0)
  show.play((edit toy) => {
    toy.bend_along([
      point(160.0, depth),
      point(160.0, 80.0),
      point(220.0, 80.0),
      point(220.0, 380.0),
      point(1100.0, 400.0),
      point(1100.0, 640.0),
    ])
    toy.thumbs.heart = has_thumb
  })

  run(edit show, 3.0)
  show.tables.next_day()
  shown = tricks_in_the_next(edit show, 40.0)
  expect shown.is_empty() and amounts(show.toy())[0] < 500
}

test "tricks can be earned again as soon as she plays on" {
  var show = at_closing_time()
  drag(edit show, :joint(joint_of(:star)), 120.0, 560.0, seconds: 2.0)
  show.tables.next_day()
  show.play((edit toy) => toy.breath = blow(:heart))
  expect tricks_in_the_next(edit show, 2.0) == Set.of([Trick.bubbles])
}

test "Serve and Tip out don't finish a siphon out of the cup" {
  var show = show_at(:stand)
  show.play((edit toy) => fill_cup(edit toy, pink: 400))
  start_a_siphon_from_the_cup(edit show)

  // She snatches the star out, and presses at every tick.
  is_serving = each(true, false)
  while amounts(show.toy())[stock.cup] > 115 { show.pass_a_tick() }
  show.play((edit toy) => toy.pull(:joint(joint_of(:star)), point(760.0, 100.0)))
  for _ in 0..room.ticks_a_second {
    show.play((edit toy) => _ = if is_serving { toy.serve() } else { toy.tip_out() })
    expect not show.tables.tick(none, none).has(:siphon)
  }

  counts = show.toy().lemonade.tally()
  expect (if is_serving { counts.served } else { counts.bucket }) >= 80
}
