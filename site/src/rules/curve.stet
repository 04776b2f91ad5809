// Geometry for a smooth line that's given as a list of points. A place along one is counted in
// points from the start, and may have a fraction.
import ./room { Point, point }

// The line rounds off each corner, and runs straight on past its ends.
pub fn point_at(points: [Point], place: F64) -> Point {
  corner = nearest_corner(points, place)
  offset = place - F64(corner)
  before = points[corner] - points[corner - 1]
  after = points[corner + 1] - points[corner]
  if offset <= -0.5 { return points[corner] + before * offset }
  if offset >= 0.5 { return points[corner] + after * offset }
  points[corner] + before * offset + (after - before) * ((offset + 0.5) * (offset + 0.5) / 2.0)
}

pub fn direction_at(points: [Point], place: F64) -> Point {
  (point_at(points, place + 0.01) - point_at(points, place - 0.01)).normalize_or_zero()
}

fn nearest_corner(points: [Point], place: F64) -> Int {
  place.round().to_int_clamped(1, points.size - 2)
}

// The angle that the line turns through at one point, in radians. Clockwise is positive.
pub fn bend_at(points: [Point], i: Int) -> F64 {
  (before, after) = (points[i] - points[i - 1], points[i + 1] - points[i])
  before.cross(after).atan2(before.dot(after))
}

// The same move, cut short if it's longer than `longest`.
pub fn limited(move: Point, longest: F64) -> Point {
  if move.length() <= longest { move } else { move * (longest / move.length()) }
}

test "a line rounds its corners and runs on past its ends" {
  corner = [point(0.0, 0.0), point(8.0, 0.0), point(8.0, 8.0)]
  expect point_at(corner, 0.0) == point(0.0, 0.0)
  expect point_at(corner, 1.0) == point(7.0, 1.0)
  expect point_at(corner, -1.0) == point(-8.0, 0.0)
  expect point_at(corner, 3.0) == point(8.0, 16.0)
}
