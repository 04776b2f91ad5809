// How the straw gives when it's pulled. It acts like soft wire: it doesn't stretch, it bends as
// little as it can, and it stays as it's left. Only when it's given a shape to go back to does it
// act like a spring.
//
// Each step finds the small move of every joint that best meets those wishes. The move of joint i
// is numbers 2i and 2i + 1 of the compromise.
import ./compromise { Compromise }
import ./curve
import ./room { Point }
import ./tube

pub const link_length = tube.pixels_a_drop
pub const last_joint = tube.length_in_drops

// This is in radians at one joint, and makes the tightest loop about two inches across.
pub const sharpest_bend = 0.44

// A bend that's been forced this far is a kink.
const kinked_bend = 1.2 * sharpest_bend

// These weights are relative to a joint's wish to stay where it is.
const length_weight = 1e5
const bend_weight = 1e6
const kink_weight = 2e7
const wall_weight = 300.0
const own_bend_weight = 1e5
const own_place_weight = 0.1

// The wishes are only accurate for small moves, so a pull reaches no further than this in a step.
const longest_pull = 12.0
const most_unkinking = 0.01

// A spring that went further than this in a step would stretch, or overshoot a wall.
const longest_spring = 6.0

// The straw is at rest once no joint moves this far in a step.
pub const stillness = 0.02

const most_settling_steps = 150

pub data Pull { joint: Int, toward: Point, strength: F64 }

// Returns the furthest that any joint moved.
pub fn step(edit joints: [Point], pulls: [Pull], own_shape: List<Point>? = none) -> F64 {
  var wishes = Compromise(2 * joints.size)
  for i in 0..joints.size - 1 { keep_length(edit wishes, joints, i) }
  match own_shape {
    some(shape) => spring_back(edit wishes, joints, shape)
    none => for i in 1..joints.size - 1 { keep_bend(edit wishes, joints, i, sharpest_bend) }
  }

  for i, joint in joints { keep_in_room(edit wishes, joint, i) }
  for pull in pulls {
    move = curve.limited(pull.toward - joints[pull.joint], longest_pull)
    move_by(edit wishes, pull.joint, move, pull.strength)
  }

  solved = wishes.solve()
  moves = List.filled_by(joints.size, i => room.point(solved[2 * i], solved[2 * i + 1]))
  var furthest = 0.0
  for move in moves { furthest = max(furthest, move.length()) }
  share = if own_shape is none { 1.0 } else { min(longest_spring / furthest, 1.0) }
  for i, move in moves { joints[i] += move * share }
  furthest * share
}

// Skips ahead to the shape that these pulls would leave the straw in.
pub fn settle(edit joints: [Point], pulls: [Pull]) {
  for _ in 0..most_settling_steps {
    if step(edit joints, pulls) < stillness { return }
  }
}

// How many radians the sharpest bend is beyond being a kink. That's 0 if there's no kink.
pub fn worst_kink(joints: [Point]) -> F64 {
  var worst = 0.0
  for i in 1..joints.size - 1 {
    worst = max(worst, curve.bend_at(joints, i).abs() - kinked_bend)
  }

  worst
}

fn keep_length(edit wishes: Compromise, joints: [Point], i: Int) {
  link = joints[i + 1] - joints[i]
  along = link.normalize_or_zero()
  slopes = [-along.x, -along.y, along.x, along.y]
  wishes.wish(2 * i, slopes, link_length - link.length(), length_weight)
}

fn keep_bend(edit wishes: Compromise, joints: [Point], i: Int, sharpest: F64) {
  bend = curve.bend_at(joints, i)
  easing = (bend.clamp(-sharpest, sharpest) - bend).clamp(-most_unkinking, most_unkinking)
  bend_by(edit wishes, joints, i, easing, if easing == 0.0 { bend_weight } else { kink_weight })
}

// Each joint wishes for the bend that it has in `shape`, short of a kink, and to be where that
// shape would fit in the room.
fn spring_back(edit wishes: Compromise, joints: [Point], shape: [Point]) {
  for i in 1..joints.size - 1 {
    own_bend = curve.bend_at(shape, i).clamp(-kinked_bend, kinked_bend)
    keep_bend(edit wishes, joints, i, max(own_bend.abs(), sharpest_bend))
    bend_by(edit wishes, joints, i, own_bend - curve.bend_at(joints, i), own_bend_weight)
  }

  for i, place in curve.fitted(shape) {
    move_by(edit wishes, i, place - joints[i], own_place_weight)
  }
}

fn move_by(edit wishes: Compromise, i: Int, move: Point, weight: F64) {
  wishes.wish(2 * i, [1.0], move.x, weight)
  wishes.wish(2 * i + 1, [1.0], move.y, weight)
}

fn bend_by(edit wishes: Compromise, joints: [Point], i: Int, radians: F64, weight: F64) {
  before = turn_by_move(joints[i] - joints[i - 1])
  after = turn_by_move(joints[i + 1] - joints[i])
  slopes = [before.x, before.y, -before.x - after.x, -before.y - after.y, after.x, after.y]
  wishes.wish(2 * (i - 1), slopes, radians, weight)
}

// How many radians a link turns for each pixel that its far end moves across and down.
fn turn_by_move(link: Point) -> Point { link.normalize_or_zero().perpendicular() / link_length }

fn keep_in_room(edit wishes: Compromise, joint: Point, i: Int) {
  back = curve.limited(room.within_reach(joint) - joint, longest_pull)
  if back.x != 0.0 { wishes.wish(2 * i, [1.0], back.x, wall_weight) }
  if back.y != 0.0 { wishes.wish(2 * i + 1, [1.0], back.y, wall_weight) }
}
