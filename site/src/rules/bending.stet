// How the straw gives when it's pulled. It acts like soft wire: it doesn't stretch, it bends as
// little as it can, and it stays as it's left.
//
// Each step finds the small move of every joint that best meets those wishes. The move of joint i
// is numbers 2i and 2i + 1 of the compromise.
import ./compromise { Compromise }
import ./curve
import ./room { Point }
import ./tube

pub const link_length = tube.pixels_a_drop
pub const last_joint = tube.length_in_drops

// This is in radians at one joint, and makes the tightest loop about two inches across.
pub const sharpest_bend = 0.44

// A bend that's been forced this far is a kink.
const kinked_bend = 1.2 * sharpest_bend

// These weights are relative to a joint's wish to stay where it is.
const length_weight = 1e5
const bend_weight = 1e6
const kink_weight = 2e7
const wall_weight = 300.0

// The wishes are only accurate for small moves, so a pull reaches no further than this in a step.
const longest_pull = 12.0
const most_unkinking = 0.01

// The straw is at rest once no joint moves this far in a step.
pub const stillness = 0.02

const most_settling_steps = 150

pub data Pull { joint: Int, toward: Point, strength: F64 }

// Returns the furthest that any joint moved.
pub fn step(edit joints: [Point], pulls: [Pull]) -> F64 {
  var wishes = Compromise(2 * joints.size)
  for i in 0..joints.size - 1 { keep_length(edit wishes, joints, i) }
  for i in 1..joints.size - 1 { keep_bend(edit wishes, joints, i) }
  for i, joint in joints { keep_in_room(edit wishes, joint, i) }
  for pull in pulls {
    move = curve.limited(pull.toward - joints[pull.joint], longest_pull)
    wishes.wish(2 * pull.joint, [1.0], move.x, pull.strength)
    wishes.wish(2 * pull.joint + 1, [1.0], move.y, pull.strength)
  }

  moves = wishes.solve()
  var furthest = 0.0
  for i in 0..joints.size {
    move = room.point(moves[2 * i], moves[2 * i + 1])
    joints[i] += move
    furthest = max(furthest, move.length())
  }

  furthest
}

// Skips ahead to the shape that these pulls would leave the straw in.
pub fn settle(edit joints: [Point], pulls: [Pull]) {
  for _ in 0..most_settling_steps {
    if step(edit joints, pulls) < stillness { return }
  }
}

// How many radians the sharpest bend is beyond being a kink. That's 0 if there's no kink.
pub fn worst_kink(joints: [Point]) -> F64 {
  var worst = 0.0
  for i in 1..joints.size - 1 {
    worst = max(worst, curve.bend_at(joints, i).abs() - kinked_bend)
  }

  worst
}

fn keep_length(edit wishes: Compromise, joints: [Point], i: Int) {
  link = joints[i + 1] - joints[i]
  along = link.normalize_or_zero()
  slopes = [-along.x, -along.y, along.x, along.y]
  wishes.wish(2 * i, slopes, link_length - link.length(), length_weight)
}

fn keep_bend(edit wishes: Compromise, joints: [Point], i: Int) {
  before = turn_by_move(joints[i] - joints[i - 1])
  after = turn_by_move(joints[i + 1] - joints[i])
  slopes = [before.x, before.y, -before.x - after.x, -before.y - after.y, after.x, after.y]
  bend = curve.bend_at(joints, i)
  easing = (bend.clamp(-sharpest_bend, sharpest_bend) - bend).clamp(-most_unkinking, most_unkinking)
  wishes.wish(2 * (i - 1), slopes, easing, if easing == 0.0 { bend_weight } else { kink_weight })
}

// How many radians a link turns for each pixel that its far end moves across and down.
fn turn_by_move(link: Point) -> Point { link.normalize_or_zero().perpendicular() / link_length }

fn keep_in_room(edit wishes: Compromise, joint: Point, i: Int) {
  back = curve.limited(room.within_reach(joint) - joint, longest_pull)
  if back.x != 0.0 { wishes.wish(2 * i, [1.0], back.x, wall_weight) }
  if back.y != 0.0 { wishes.wish(2 * i + 1, [1.0], back.y, wall_weight) }
}
