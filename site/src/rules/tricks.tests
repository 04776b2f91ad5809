// Each trick is done here in the way that its hint says.
import ./helpers { set_cover }
import ./kitchen { Handle }
import ./opening { Cover }
import ./scenes { Scene }
import ./straw { joint_of }

type Show { toy: Kitchen, judge: Judge = Judge(), seen: Set<Trick> = Set() }

fn Show.new(scene: Scene) -> Show { Show { toy: scene.lay() } }

fn Show.run(edit self, seconds: F64) {
  for _ in 0..(seconds / room.tick_seconds).to_int_clamped() {
    events = @toy.tick()
    for trick in @judge.watch(@toy, events) { @seen.add(trick) }
  }
}

fn Show.cover(edit self, end: End, cover: Cover, seconds: F64) {
  set_cover(edit @toy, end, cover)
  @run(seconds)
}

fn Show.move(edit self, end: End, x: F64, y: F64, seconds: F64 = 1.0) {
  @toy.pull(Handle.joint(joint_of(end)), room.point(x, y))
  @run(seconds)
}

test "no scene does a trick by itself" {
  var show = Show(each(Scene.all))
  show.run(60.0)
  expect show.seen.is_empty()
}

test "bubbles" {
  var show = Show(:siphon)
  show.cover(:heart, :blowing, 1.0)
  expect show.seen == Set.of([Trick.bubbles])
}

test "merging" {
  var show = Show(:chase)
  show.cover(:heart, :thumb, 1.0)
  show.cover(:star, :blowing, 6.0)
  expect show.seen == Set.of([Trick.merge])
}

test "a siphon counts only once its glass is dry" {
  var show = Show(:siphon)
  show.cover(:heart, :sipping, 4.0)
  show.cover(:heart, :open, 3.0)
  expect show.seen.is_empty()
  show.run(20.0)
  expect show.seen == Set.of([Trick.siphon])
}

test "hanging" {
  var show = Show(:siphon)
  show.run(5.0)
  show.cover(:heart, :thumb, 2.0)
  expect show.seen.is_empty()
  show.move(:star, 140.0, 170.0, seconds: 4.0)
  expect show.seen.has(:hang)
}

test "a fountain" {
  var show = Show(:lucky_bend)
  show.move(:star, 140.0, 250.0, seconds: 0.3)
  show.cover(:star, :blowing, 3.0)
  expect show.seen == Set.of([Trick.fountain])
}

test "purple" {
  var show = Show(:siphon)
  show.move(:heart, 760.0, 500.0)
  show.cover(:heart, :sipping, 4.0)
  show.cover(:heart, :open, 5.0)
  expect show.seen == Set.of([Trick.purple])
}

test "a train" {
  var show = Show(:siphon)
  show.cover(:heart, :sipping, 0.0)
  for _ in 0..8 {
    show.move(:star, 140.0, 185.0, seconds: 0.3)
    show.move(:star, 140.0, 260.0, seconds: 0.2)
  }

  expect show.seen.has(:train)
}
