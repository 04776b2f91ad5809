// How slugs move. Nothing here adds or removes a drop.
//
// A pressure is given as the height of lemonade that it could hold up, in pixels, beyond what the
// room's own air does.
import ./curve
import ./glass { Glass }
import ./opening { Opening }
import ./room { Point, tick_seconds }
import ./sliding { has_only_slid }
import ./tint { Tint }
import ./tube { Both, End, Move, Slug, Tube, are_apart, in_drops, lined_up, longest_step, places }

// Real air is four times as stiff. This is soft enough to see it bounce.
const room_pressure = 2600.0
const blowing_pressure = 760.0
const sipping_pressure = -560.0

// Her breath fades as the lemonade runs away from it, and can't push it faster than this many drops
// a second.
const breath_speed = 90.0

// Each pocket acts as if it had this much more air, in drops, so a tiny one isn't endlessly stiff.
const cushion = 1.0
const air_damping = 12.0

// How readily squeezed air fizzes out from between two slugs. Without this they could never touch.
const fizz_rate = 0.2

// Each slug is as hard to start or stop as if it had this many more drops.
const added_mass = 3.0
const wall_friction = 0.4
const end_drag = 0.4

// A slug that's slower than this, in drops a second, clings to the straw against a slight push.
// That's more than one drop raises a surface by, or it could go in and out of its glass for ever.
const clinging_speed = 0.05
const clinging_push = 1.5 * glass.depth_of_a_drop

// This is in drops a second.
const top_speed = in_drops(longest_step) / tick_seconds

// How fast the colors of neighboring drops run together.
const blend_rate = 30.0
const blend_share = blend_rate * tick_seconds

// Moves every slug by a tick. `joints` is the straw's shape, with a link for each drop.
pub fn push_slugs(edit inside: Tube, joints: [Point], openings: Both<Opening>) {
  claim inside.amount() == old inside.amount()
  claim inside.slugs.size == old inside.slugs.size
  claim every i in 0..inside.slugs.size {
    identical(inside.slugs[i].drops, (old inside.slugs)[i].drops)
  }

  claim if are_apart(old inside.slugs) {
    has_only_slid(places(old inside.slugs), places(inside.slugs))
  } by {
    sliding.whole_slugs_slide(old inside.slugs, inside.slugs)
  }

  // A slug stops at a thumb or her lips, and doesn't bulge on through.
  claim every end: End {
    openings.at(end).cover == :open
      or inside.gap_at(end) >= min(old inside.gap_at(end), -longest_step)
  }

  pressures = List.filled_by(inside.air.size, pocket => pressure_in(inside, pocket))
  moves = List.filled_by(inside.slugs.size, index => {
    push = pressures[index] - pressures[index + 1] + fall_along(inside.slugs[index], joints)
    speed = next_speed(inside.slugs[index], push)
    marks = speed * tick_seconds * F64(tube.drop_length)
    distance = marks.to_int_clamped(-longest_step, longest_step)
    is_stopped = is_stopped_by_cover(inside, index, distance, openings)
    if is_stopped { Move { distance: 0, speed: 0.0 } } else { Move { distance, speed } }
  })

  inside.slide_all(moves)
}

// However a slug winds, gravity pushes it only by how much lower one of its ends is than the other.
fn fall_along(slug: Slug, joints: [Point]) -> F64 {
  height_at(joints, slug.to()) - height_at(joints, slug.from)
}

// What bulges out of an end has no weight, since the pressure outside is measured at the tip.
fn height_at(joints: [Point], mark: Int) -> F64 {
  curve.point_at(joints, in_drops(mark.clamp(0, tube.length))).y
}

fn next_speed(slug: Slug, push: F64) -> F64 {
  if slug.speed.abs() < clinging_speed and push.abs() < clinging_push { return 0.0 }
  force = push * room.gravity / (tube.pixels_a_drop * tube.pixels_a_drop)
  drag = end_drag * slug.speed * slug.speed.abs()
  acceleration = (force - drag) / (F64(slug.drops.size) + added_mass) - wall_friction * slug.speed
  (slug.speed + acceleration * tick_seconds).clamp(-top_speed, top_speed)
}

// Lemonade gets past neither a thumb nor her lips.
fn is_stopped_by_cover(inside: Tube, index: Int, distance: Int, openings: Both<Opening>) -> Bool {
  (end, ahead) = if distance < 0 { (End.star, index) } else { (End.heart, index + 1) }
  ahead == inside.pocket_at(end) and inside.gap(ahead) <= 0 and openings.at(end).cover != :open
}

// This is Boyle's law, with some damping for a pocket that has a slug on each side.
pub fn pressure_in(inside: Tube, pocket: Int) -> F64 {
  closing_speed = if 0 < pocket < inside.slugs.size {
    inside.slugs[pocket - 1].speed - inside.slugs[pocket].speed
  } else {
    0.0
  }

  springiness = room_pressure * (inside.air[pocket] + cushion) + air_damping * closing_speed
  springiness / space_in(inside, pocket) - room_pressure
}

fn space_in(inside: Tube, pocket: Int) -> F64 { in_drops(max(inside.gap(pocket), 0)) + cushion }

// Lets air in or out at one end, and returns how much of it bubbled out under a surface.
pub fn vent(edit inside: Tube, end: End, opening: Opening, glasses: [Glass]) -> F64 {
  claim identical(inside.slugs, old inside.slugs)

  depth = opening.depth(glasses)
  outside = match opening.cover {
    :thumb => return 0.0
    :open => depth
    :blowing => blowing_pressure * (1.0 + inside.outflow_at(end) / breath_speed)
    :sipping => sipping_pressure
  }

  pocket = inside.pocket_at(end)
  balanced = space_in(inside, pocket) * (1.0 + outside / room_pressure) - cushion
  escaping = inside.air[pocket] - balanced
  air_meets_lemonade = depth > 0.0 and inside.gap(pocket) > tube.wetting_distance

  // Under a surface there's no air to be had, and a drop comes in instead.
  if air_meets_lemonade and escaping <= 0.0 { return 0.0 }
  inside.set_air(pocket, balanced)
  if air_meets_lemonade { escaping } else { 0.0 }
}

pub fn fizz(edit inside: Tube) {
  claim identical(inside.slugs, old inside.slugs)

  for pocket in 1..inside.slugs.size {
    squeeze = max(pressure_in(inside, pocket), 0.0)
    inside.set_air(pocket, inside.air[pocket] - fizz_rate * squeeze.sqrt() * tick_seconds)
  }
}

// Every drop in order, once it has blended for a tick with the others in its own slug.
pub spec fn blended(slugs: [Slug]) -> [Tint] { slugs.flat_map(slug => slug.blended(blend_share)) }

pub fn blend(edit inside: Tube) {
  claim inside.amount() == old inside.amount()
  claim identical(lined_up(inside.slugs), blended(old inside.slugs))
  claim places(inside.slugs) == places(old inside.slugs)

  for index in 0..inside.slugs.size {
    invariant every i, was in old inside.slugs {
      inside.slugs[i].from == was.from
        and identical(
          inside.slugs[i].drops,
          if i < index { was.blended(blend_share) } else { was.drops },
        )
    }

    inside.blend(index, blend_share)
  }

  proof flat_map_same(inside.slugs, it => it.places(), old inside.slugs, it => it.places())
}
