// Each trick is done here in the way that its hint says.
import ./breath { sip }
import ./helpers { hold, lead, run, show_at }
import ./kitchen { Handle }
import ./scenes { Scene }
import ./straw { joint_of }

const star = Handle.joint(joint_of(:star))
const heart = Handle.joint(joint_of(:heart))

test "no scene does a trick by itself" {
  var show = show_at(each(Scene.all))
  run(edit show, 60.0)
  expect show.seen.is_empty()
}

test "bubbles" {
  var show = show_at(:siphon)
  hold(edit show, :heart, :lips(:blow, :full), 1.0)
  expect show.seen == Set.of([Trick.bubbles])
}

test "merging" {
  var show = show_at(:chase)
  show.play((edit toy) => toy.thumbs.heart = true)
  run(edit show, 1.0)
  hold(edit show, :star, :lips(:blow, :full), 6.0)
  expect show.seen == Set.of([Trick.merge])
}

test "a siphon counts only once its glass is dry" {
  var show = show_at(:siphon)
  hold(edit show, :heart, :lips(:sip, :full), 4.0)
  run(edit show, 3.0)
  expect show.seen.is_empty()
  run(edit show, 20.0)
  expect show.seen == Set.of([Trick.siphon])
}

test "hanging" {
  var show = show_at(:siphon)
  run(edit show, 5.0)
  show.play((edit toy) => toy.thumbs.heart = true)
  run(edit show, 2.0)
  expect show.seen.is_empty()
  lead(edit show, star, 140.0, 170.0, 4.0)
  expect show.seen.has(:hang)
}

test "a fountain" {
  var show = show_at(:lucky_bend)
  lead(edit show, star, 140.0, 250.0, 0.3)
  hold(edit show, :star, :lips(:blow, :full), 3.0)
  expect show.seen == Set.of([Trick.fountain])
}

test "purple" {
  var show = show_at(:siphon)
  lead(edit show, heart, 760.0, 500.0, 1.0)
  hold(edit show, :heart, :lips(:sip, :full), 4.0)
  run(edit show, 5.0)
  expect show.seen == Set.of([Trick.purple])
}

test "a train" {
  var show = show_at(:siphon)
  show.play((edit toy) => toy.breath = sip(:heart))
  for _ in 0..8 {
    lead(edit show, star, 140.0, 185.0, 0.3)
    lead(edit show, star, 140.0, 260.0, 0.2)
  }

  expect show.seen.has(:train)
}
