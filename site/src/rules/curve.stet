// Geometry for a smooth line that's given as a list of points. A place along one is counted in
// points from the start, and may have a fraction.
import ./room { Point, point }

const rounding_spacing = 8.0
const rounding_passes = 16

// This keeps rounding errors from making a straight line seem to cross itself.
const sliver = 1e-6

// The line rounds off each corner, and runs straight on past its ends.
pub fn point_at(points: [Point], place: F64) -> Point {
  corner = nearest_corner(points, place)
  offset = place - F64(corner)
  before = points[corner] - points[corner - 1]
  after = points[corner + 1] - points[corner]
  if offset <= -0.5 { return points[corner] + before * offset }
  if offset >= 0.5 { return points[corner] + after * offset }
  points[corner] + before * offset + (after - before) * ((offset + 0.5) * (offset + 0.5) / 2.0)
}

pub fn direction_at(points: [Point], place: F64) -> Point {
  (point_at(points, place + 0.01) - point_at(points, place - 0.01)).normalize_or_zero()
}

fn nearest_corner(points: [Point], place: F64) -> Int {
  place.round().to_int_clamped(1, points.size - 2)
}

// The angle that the line turns through at one point, in radians. Clockwise is positive.
pub fn bend_at(points: [Point], i: Int) -> F64 {
  (before, after) = (points[i] - points[i - 1], points[i + 1] - points[i])
  before.cross(after).atan2(before.dot(after))
}

// Whether the link that starts at point `a` crosses the one that starts at point `b`.
pub fn links_cross(points: [Point], a: Int, b: Int) -> Bool {
  straddles(points, a, b) and straddles(points, b, a)
}

fn straddles(points: [Point], link: Int, line: Int) -> Bool {
  along = points[line + 1] - points[line]
  (along.cross(points[link] - points[line]) > sliver)
    != (along.cross(points[link + 1] - points[line]) > sliver)
}

// The same move, cut short if it's longer than `longest`.
pub fn limited(move: Point, longest: F64) -> Point {
  if move.length() <= longest { move } else { move * (longest / move.length()) }
}

pub fn length(points: [Point]) -> F64 {
  var total = 0.0
  for i in 1..points.size { total += (points[i] - points[i - 1]).length() }
  total
}

pub fn middle(points: [Point]) -> Point {
  point(points.sum(it => it.x), points.sum(it => it.y)) / F64(points.size)
}

// The greatest distance from a point of one line to the same point of another.
pub fn furthest_apart(first: [Point], second: [Point]) -> F64 {
  var furthest = 0.0
  for i, it in first { furthest = max(furthest, (second[i] - it).length()) }
  furthest
}

// The same line, turned clockwise about its middle.
pub fn turned(points: [Point], radians: F64) -> List<Point> {
  (pivot, heading) = (middle(points), point(radians.cos(), radians.sin()))
  points.map(it => pivot + (it - pivot).rotate(heading))
}

// The same line, slid until it's all within reach, and flattened if that isn't enough.
pub fn fitted(points: [Point]) -> List<Point> {
  across = fitted_between(points.map(it => it.x), room.top_left.x, room.bottom_right.x)
  down = fitted_between(points.map(it => it.y), room.top_left.y, room.bottom_right.y)
  List.filled_by(points.size, i => point(across[i], down[i]))
}

fn fitted_between(numbers: [F64], low: F64, high: F64) -> List<F64> {
  (some(least), some(most)) = (numbers.min(), numbers.max()) else return []
  scale = min((high - low) / (most - least), 1.0)
  start = max(min(least, high - (most - least) * scale), low)
  numbers.map(it => start + (it - least) * scale)
}

// Divides the first `span` pixels of a line into equal links.
pub fn spaced(points: [Point], links: Size, span: F64) -> List<Point> {
  require points.size >= 2

  var result = List<Point>(), next = 1, passed = 0.0
  for link in 0..=links {
    wanted = span * F64(link) / F64(links)
    while next < points.size - 1 and passed + length(points[next - 1..=next]) < wanted {
      passed += length(points[next - 1..=next])
      next += 1
    }

    result.push(points[next - 1] + limited(points[next] - points[next - 1], wanted - passed))
  }

  result
}

pub fn respaced(points: [Point], links: Size) -> List<Point> {
  spaced(points, links, length(points))
}

// The same line with its corners and jitters smoothed away. Its ends don't move.
pub fn rounded(points: [Point]) -> List<Point> {
  var line = respaced(points, (length(points) / rounding_spacing).to_int_clamped(2, 1000))
  for _ in 0..rounding_passes {
    before = copy line
    for i in 1..line.size - 1 { line[i] = (before[i - 1] + before[i] + before[i + 1]) / 3.0 }
  }

  line
}

test "respacing follows a line round its corner" {
  corner = [point(0.0, 0.0), point(0.0, 0.0), point(3.0, 0.0), point(3.0, 5.0)]
  expect respaced(corner, 2) == [point(0.0, 0.0), point(3.0, 1.0), point(3.0, 5.0)]
}

test "a line rounds its corners and runs on past its ends" {
  corner = [point(0.0, 0.0), point(8.0, 0.0), point(8.0, 8.0)]
  expect point_at(corner, 0.0) == point(0.0, 0.0)
  expect point_at(corner, 1.0) == point(7.0, 1.0)
  expect point_at(corner, -1.0) == point(-8.0, 0.0)
  expect point_at(corner, 3.0) == point(8.0, 16.0)
}
