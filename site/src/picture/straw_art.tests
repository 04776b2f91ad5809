import ../rules/room { point }
import ../rules/tint { blue, pink }
import ../rules/tube { drop_length }

fn spans(slug: Slug, from: F64) -> List<(F64, F64)> {
  pieces_between([slug], from, from + 10.0).map(it => (it.from.round_to(2), it.to.round_to(2)))
}

test "a slug is drawn at its own length, across two sections and two colors" {
  slug = Slug { from: 15 * drop_length / 2, drops: [pink, pink, blue, blue] }
  expect spans(slug, 0.0) == [(7.5, 9.5), (9.38, 10.0)]
  expect spans(slug, 10.0) == [(9.88, 11.5)]
  expect spans(slug, 20.0).is_empty()
}

test "what bulges out of an end isn't drawn" {
  expect spans(Slug { from: -drop_length / 2, drops: [pink, pink] }, 0.0) == [(0.0, 1.5)]
}

test "a path follows the joints, or runs beside them" {
  joints = [point(0.0, 5.0), point(12.0, 5.0), point(24.0, 5.0)]
  expect along(joints, 0.5, 1.5) == "M6 5Q12 5 18 5"
  expect along(joints, 0.5, 1.5, aside: 2.0) == "M6 7Q12 7 18 7"
}
