// Makes shapes for the straw, by winding loops into a line.
import math { tau }
import ./bending { last_joint, link_length }
import ./curve
import ./room { Point, point }

pub const straw_length = link_length * F64(last_joint)

// A loop of a pleasing size uses about this much straw.
const slack_a_loop = 255.0
const largest_radius = 120.0
const new_loop_radius = 50.0
const links_under_a_loop = 4

// This much of each end is left without loops, so that it can reach into a glass.
const plain_end_links = 22
pub const plain_end_length = F64(plain_end_links) * link_length

// A stretch of more links than this looks like two parts that happen to cross, and not like a loop.
const longest_loop = 70

// While a line is being wound, it has this many links.
const fine_links = 600

// A straw that follows `guide`. Its slack is wound into loops, and if it's too short it stops
// early.
pub fn wound_along(guide: [Point], plain_end: F64 = plain_end_length) -> List<Point> {
  length = min(curve.length(guide), straw_length)
  line = curve.spaced(guide, fine_links, length)
  plain = (min(plain_end / length, 0.3) * F64(fine_links)).to_int_clamped(0, fine_links)
  loops = ((straw_length - length) / slack_a_loop).round()
  curve.respaced(
    coiled(line, Stretch { from: plain, to: fine_links - plain }, loops, straw_length),
    last_joint,
  )
}

pub data Stretch { from: Int, to: Int }

// The straw with one more loop at a joint. Its links are too long until it has settled.
pub fn with_loop(joints: [Point], joint: Int) -> List<Point> {
  middle = joint.clamp(plain_end_links, last_joint - plain_end_links)
  (from, to) = (middle - links_under_a_loop / 2, middle + links_under_a_loop / 2)
  base = joints[to] - joints[from]

  // It curls the way that the straw is already bending.
  side = if (joints[middle] - joints[from]).cross(base) < 0.0 { -1.0 } else { 1.0 }
  line = curve.respaced([joints[from], joints[to]], fine_links)
  curl = with_circles(line, Stretch { from: 0, to: fine_links }, 1.0, new_loop_radius, side)
  curve.respaced(joints[..from].list() + curl + joints[to + 1..].list(), last_joint)
}

// The straw with a loop cut out. Its links are too short until it has settled.
pub fn without_loop(joints: [Point], cut: Stretch) -> List<Point> {
  curve.respaced(joints[..=cut.from].list() + joints[cut.to..].list(), last_joint)
}

// The stretches that end where they began, shortest first.
pub fn loops_in(joints: [Point]) -> List<Stretch> {
  var loops = List<Stretch>()
  for from in 0..last_joint {
    for to in from + 3..=last_joint {
      if curve.links_cross(joints, from, to - 1) { loops.push(Stretch { from, to }) }
    }
  }

  loops.sorted_by(it => it.to - it.from)
}

pub fn loop_at(joints: [Point], joint: Int) -> Stretch? {
  loops_in(joints).first_where(it => it.from <= joint <= it.to and it.to - it.from <= longest_loop)
}

// The joint that's furthest along the straw from any loop, and from the ends.
pub fn roomiest_joint(joints: [Point]) -> Int {
  var taken = loops_in(joints)
  taken.push(Stretch { from: 0, to: plain_end_links })
  taken.push(Stretch { from: last_joint - plain_end_links, to: last_joint })
  clearances = List.filled_by(
    last_joint,
    joint => taken.map(it => max(it.from - joint, joint - it.to)).min() else 0,
  )
  clearances.find_max_by(it => it) else panic("the straw has joints")
}

// Winds loops into one stretch of a line, just large enough to make the line `length` long. They go
// on the side that's nearer the middle of the room.
fn coiled(line: [Point], stretch: Stretch, loops: F64, length: F64) -> List<Point> {
  middle = (stretch.from + stretch.to) / 2
  side = if heading(line, middle).cross(room.center - line[middle]) < 0.0 { -1.0 } else { 1.0 }
  var small = 0.0, large = largest_radius
  for _ in 0..16 {
    radius = (small + large) / 2.0
    is_short = curve.length(with_circles(line, stretch, loops, radius, side)) < length
    if is_short { small = radius } else { large = radius }
  }

  with_circles(line, stretch, loops, small, side)
}

// This is the path of a pen that goes round in circles as it travels along the line.
fn with_circles(
  line: [Point],
  stretch: Stretch,
  loops: F64,
  radius: F64,
  side: F64,
) -> List<Point> {
  var points = line.list()
  for i in stretch.from..stretch.to {
    angle = tau * loops * F64(i - stretch.from) / F64(stretch.to - stretch.from)
    points[i] += point(angle.sin(), side * (1.0 - angle.cos())).rotate(heading(line, i)) * radius
  }

  points
}

// This looks well ahead and behind, so that a shaky line doesn't get shaky loops.
fn heading(line: [Point], i: Int) -> Point {
  reach = fine_links / 12
  (line[min(i + reach, line.size - 1)] - line[max(i - reach, 0)]).normalize() else point(1.0, 0.0)
}
