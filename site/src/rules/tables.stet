// Every scene's table, and which one she's at.
import ./breath { Breath }
import ./kitchen { Kitchen, Turn }
import ./scenes { Scene }
import ./tricks { Judge, Trick }

// Once `is_free_play` is true, the scene's own hint no longer applies.
pub data Table { toy: Kitchen, judge: Judge = Judge(), is_free_play: Bool = false }

pub type Tables { pub readonly scene: Scene, tables: List<Table> }
  claim @tables.size == Scene.all.size
  // Nothing happens at a table while she's away from it.
  claim every method {
    every other: Scene { other == old @scene or identical(@of(other), old @of(other)) }
  }
  // Each scene keeps the total that it was laid with.
  claim every method except [start_over] {
    every it: Scene { @of(it).toy.lemonade.total == old @of(it).toy.lemonade.total }
  }

pub fn Tables.new() -> Tables {
  Tables { scene: :chase, tables: Scene.all.map(scene => Table { toy: scene.lay() }) }
}

pub fn Tables.of(self, scene: Scene) -> read Table { @tables[Int(scene)] }

pub fn Tables.go_to(edit self, scene: Scene) {
  claim @scene == scene

  // Leaving changes nothing at a table but what she was holding.
  spec was = old @of(@scene)
  claim @of(old @scene).toy.is_laid_like(was.toy)
  claim identical(Table { ..@of(old @scene), toy: was.toy }, was)

  @tables[Int(@scene)].toy.leave()
  @scene = scene
}

pub fn Tables.start_over(edit self) { @tables[Int(@scene)] = Table { toy: @scene.lay() } }

// This earns no trick. A cup that's cleared away could seem to have been siphoned dry, and a glass
// that fills round an end could leave a drop hanging from her thumb.
pub fn Tables.next_day(edit self) {
  claim identical(self, old self) or @of(@scene).judge.is_looking_away_from(@of(@scene).toy)

  edit here = @tables[Int(@scene)]
  if here.toy.next_day() { here.judge = Judge.looking_away_from(here.toy) }
}

// Does something to the toy that's in front of her.
pub fn Tables.play<T>(edit self, move: fn(edit Kitchen) -> T) -> T {
  move(edit @tables[Int(@scene)].toy)
}

// Lets a tick pass at her table, and returns the tricks that it has shown.
pub fn Tables.tick(edit self, breath: Breath?, turning: Turn?) -> List<Trick> {
  edit here = @tables[Int(@scene)]
  here.toy.breath = breath
  here.toy.turning = turning
  events = here.toy.tick()
  if @scene.is_played_out(here.toy) { here.is_free_play = true }
  here.judge.watch(here.toy, events)
}
