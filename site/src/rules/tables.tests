import ./kitchen { Move, make }

fn Tables.visit(edit self, scene: Scene, move: Move) -> List<Trick> {
  @go_to(scene)
  @play((edit toy) => make(edit toy, move))
  (breath, turning) = (@of(scene).toy.breath, @of(scene).toy.turning)
  var shown = List<Trick>()
  for _ in 0..60 { shown.append(@tick(breath, turning)) }
  @go_to(scene)
  shown
}

test "play at one table goes just the same, whatever she does at others in between" (
  scene: Scene,
  visits: [(Move, Scene, Move); 3],
) {
  set_time_limit(3m)
  var staying = Tables(), roaming = Tables()
  for (move, other, move_there) in visits {
    expect roaming.visit(scene, move) == staying.visit(scene, move)
    if other != scene { _ = roaming.visit(other, move_there) }
  }

  expect roaming.of(scene) == staying.of(scene)
  expect Scene.all.all(it => roaming.of(it).toy.lemonade.total == it.total)
}
