import ./tint { blue, pink, yellow }

fn two_slugs() -> Tube {
  var tube = Tube()
  tube.load(10, 3, yellow)
  tube.load(20, 1, blue)
  tube
}

expect two_slugs().air == [10.0, 7.0, 179.0]

test "a slug stops at its neighbor, and only then do they merge" {
  var tube = two_slugs()
  expect not tube.merge_across(1)
  tube.slide(0, length, 8.0)
  expect tube.slugs[0].from == 17 * drop_length
  expect tube.merge_across(1)
  expect tube.slugs == [
    Slug {
      from: 17 * drop_length,
      drops: [yellow, yellow, yellow, blue],
      speed: 6.0,
      traveled: 7.0,
    },
  ]
  expect tube.air == [10.0, 179.0]
}

test "a drop that comes in traps the air ahead of it" {
  var tube = two_slugs()
  tube.take_in(:star, pink)
  tube.take_in(:heart, pink)
  expect tube.air == [0.0, 10.0, 7.0, 179.0, 0.0]
  expect tube.gap(1) == 10 * drop_length and tube.gap(3) == 179 * drop_length
}

test "a drop that comes in right behind a slug touches it" {
  var tube = Tube()
  tube.load(0, 2, yellow)
  tube.slide(0, 100, 0.0)
  tube.take_in(:star, pink)
  expect tube.gap(1) == 0
}

test "a drop leaves only once it's clear of the tip" {
  var tube = two_slugs()
  tube.slide(1, 180 * drop_length, 0.0)
  expect tube.let_out(:heart) is none
  tube.slide(1, 1, 0.0)
  expect tube.let_out(:heart) == blue
  expect tube.slugs.size == 1 and tube.air == [10.0, 7.0]
}
