// Steps and questions that the rules' tests share. The few that need a module's private rights are
// at the top of kitchen.tests and lemonade.tests.
import ./breath { Breath, Cover, Strength }
import ./kitchen { Handle, Kitchen, Turn }
import ./lemonade { Lemonade }
import ./room { Point, point }
import ./scenes { Scene }
import ./straw { joint_of }
import ./tables { Tables }
import ./tint { Tint }
import ./tricks { Trick }
import ./tube { End }

pub const fresh_stand = Scene.stand.lay()

pub fn amounts(toy: Kitchen) -> List<Int> { toy.lemonade.glasses.map(it => Int(it.amount)) }

// What a test plays with: a toy by itself, or a Show.
pub trait Playable {
  toy(self) -> read Kitchen
  play(edit self, move: fn(edit Kitchen))
  pass_a_tick(edit self)
}

pub Kitchen is Playable {
  fn toy(self) -> read Kitchen { self }
  fn play(edit self, move: fn(edit Kitchen)) { move(edit self) }
  fn pass_a_tick(edit self) { _ = @tick() }
}

// She's at one of the tables, and `seen` has the tricks that she has done.
pub data Show { tables: Tables, seen: Set<Trick> = Set() }

pub Show is Playable {
  fn toy(self) -> read Kitchen { @tables.of(@tables.scene).toy }
  fn play(edit self, move: fn(edit Kitchen)) { @tables.play(move) }

  fn pass_a_tick(edit self) {
    (breath, turning) = (@toy().breath, @toy().turning)
    for trick in @tables.tick(breath, turning) { @seen.add(trick) }
  }
}

pub fn show_at(scene: Scene) -> Show {
  var tables = Tables()
  tables.go_to(scene)
  Show { tables }
}

// Every test that lets time pass in this way also checks that each dye is kept.
pub fn run<T: Playable>(edit played: T, seconds: F64) {
  before = copy played.toy().lemonade
  for _ in 0..(seconds / room.tick_seconds).to_int_clamped() { played.pass_a_tick() }
  expect_the_same_dyes(before, played.toy().lemonade)
}

// She takes hold of something, and is still pulling it when the time is up.
pub fn lead<T: Playable>(edit played: T, handle: Handle, x: F64, y: F64, seconds: F64) {
  played.play((edit toy) => toy.pull(handle, point(x, y)))
  run(edit played, seconds)
}

pub fn drag<T: Playable>(edit played: T, handle: Handle, x: F64, y: F64, seconds: F64 = 1.5) {
  played.play((edit toy) => toy.pull(handle, point(x, y)))
  played.play((edit toy) => toy.let_go())
  run(edit played, seconds)
}

// Makes this all that she's doing to an end. A breath there ends any at the other.
pub fn set_cover(edit toy: Kitchen, end: End, cover: Cover) {
  toy.thumbs.at(end) = cover is :thumb | :lips(_, :gentle)
  if cover is :lips(way, _) {
    toy.breath = Breath { way, end }
  } else if toy.lips_at(end) is not none {
    toy.breath = none
  }
}

pub fn hold<T: Playable>(edit played: T, end: End, cover: Cover, seconds: F64) {
  played.play((edit toy) => set_cover(edit toy, end, cover))
  run(edit played, seconds)
  played.play((edit toy) => set_cover(edit toy, end, :open))
}

// Anything that she may do in random play.
pub type Move =
  | end(End, u8, u8)
  | middle(u8, u8, u8)
  | glass(Bool, u8, u8)
  | thumb(End, Bool)
  | breathe(Breath, Strength)
  | turn(Turn?)
  | add_loop(u8)
  | remove_loop

pub fn make(edit toy: Kitchen, move: Move) {
  match move {
    :end(end, x, y) => toy.pull(:joint(joint_of(end)), somewhere(x, y))
    :middle(joint, x, y) => toy.pull(:joint(Int(joint) % 200), somewhere(x, y))
    :glass(is_first, x, y) => toy.pull(:glass(if is_first { 0 } else { 1 }), somewhere(x, y))
    :thumb(end, is_on) => set_cover(edit toy, end, if is_on { :thumb } else { :open })
    :breathe(breath, strength) => set_cover(edit toy, breath.end, :lips(breath.way, strength))
    :turn(way) => toy.turning = way
    :add_loop(joint) => _ = toy.add_loop(joint: Int(joint) % 200)
    :remove_loop => _ = toy.remove_loop()
  }
}

pub fn somewhere(x: u8, y: u8) -> Point { point(F64(x) * 5.0, F64(y) * 3.0) }

// Every drop's color, wherever that drop is.
fn every_drop(all: Lemonade) -> List<Tint> {
  all.tube.slugs.flat_map(it => it.drops)
    + all.glasses.flat_map(it => List.filled(it.amount, it.tint))
    + all.falling.map(it => it.tint)
    + all.puddles.flat_map(it => List.filled(it.amount, it.tint))
    + List.filled(all.bucket.amount, all.bucket.tint)
}

pub fn expect_the_same_dyes(before: Lemonade, after: Lemonade) {
  (was, now) = (every_drop(before), every_drop(after))
  expect now.sum(it => it.yellow).is_near(was.sum(it => it.yellow), 1e-6)
  expect now.sum(it => it.pink).is_near(was.sum(it => it.pink), 1e-6)
  expect now.sum(it => it.blue).is_near(was.sum(it => it.blue), 1e-6)
  expect now.all(it => (it.yellow + it.pink + it.blue).is_near(1.0, 1e-9))
  expect now.all(it => min(it.yellow, min(it.pink, it.blue)) >= 0.0)
}
