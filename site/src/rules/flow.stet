// How slugs move. Nothing here adds or removes a drop. This file has their free motion, and
// flow/breathing.stet has what her breath adds to it. Pressures are in the units of air.stet.
import ./air { air_for, pressure_in, set_pressure, stretch_for }
import ./breath { Way }
import ./curve
import ./gentleness { gentle_end }
import ./glass { Glass }
import ./opening { Opening }
import ./room { Point, tick_seconds }
import ./sliding { has_only_slid }
import ./tint { Tint }
import ./tube {
  Both, End, Move, Slug, Step, Tube, are_apart, are_still, in_drops, lined_up, longest_step, places,
}

part flow/breathing

// Each slug is as hard to start or stop as if it had this many more drops.
const added_mass = 3.0
const wall_friction = 0.4
const end_drag = 0.4

// A slug that's slower than this, in drops a second, clings to the straw against a slight push.
// That's more than one drop raises a surface by, or it could go in and out of its glass for ever.
const clinging_speed = 0.05
const clinging_push = 1.5 * glass.depth_of_a_drop

// The first drop in a glass brings a whole film, so no drop raises a surface by more.
const largest_rise = glass.film_depth + glass.depth_of_a_drop

// A tip that's within this distance of a surface can be covered or bared by one drop.
const near_a_surface = 1.5 * largest_rise

// So a slug in such an end clings against a push of more than that drop's rise.
const clinging_push_at_a_surface = 1.5 * largest_rise

// This is in drops a second.
const top_speed = in_drops(longest_step) / tick_seconds

// How fast the colors of neighboring drops run together.
const blend_rate = 30.0
const blend_share = blend_rate * tick_seconds

// All that acts on the slugs from outside, in one tick. `joints` is the straw's shape, with a link
// for each drop.
data Outside { joints: [Point], openings: Both<Opening>, glasses: [Glass], halts: Bool }

const standstill = Move { distance: 0, speed: 0.0 }

// Moves every slug by a tick, or else halts them all.
pub fn push_slugs(
  edit inside: Tube,
  joints: [Point],
  openings: Both<Opening>,
  glasses: [Glass],
  halts: Bool,
) {
  claim inside.amount() == old inside.amount()
  claim inside.slugs.size == old inside.slugs.size
  claim every i in 0..inside.slugs.size {
    identical(inside.slugs[i].drops, (old inside.slugs)[i].drops)
  }

  claim if are_apart(old inside.slugs) {
    has_only_slid(places(old inside.slugs), places(inside.slugs))
  } by {
    sliding.whole_slugs_slide(old inside.slugs, inside.slugs)
  }

  // A slug stops at a thumb or her lips, and doesn't bulge on through.
  claim every end: End {
    openings.at(end).cover == :open
      or inside.gap_at(end) >= min(old inside.gap_at(end), -longest_step)
  }

  claim if halts {
    are_still(inside.slugs)
      and every i, was in old inside.slugs { inside.slugs[i].from == was.from }
  }

  // Only a gentle breath is treated gently.
  claim if every end: End { not openings.at(end).cover.is_gentle_breath() } {
    led_moves never called and hold_up never called and puff never called
  }

  outside = Outside { joints, openings, glasses, halts }
  if gentle_end(openings) is some(lips) and openings.at(lips).cover is :lips(way, _) {
    breathe_gently(edit inside, lips, way, outside)
  } else if filling_end(openings, glasses) is some(lips) {
    fill_at_full_strength(edit inside, lips, outside)
  } else {
    slide(edit inside, free_moves(inside, outside), outside)
  }
}

// Makes these moves, but for any that's stopped.
fn slide(edit inside: Tube, take moves: List<Move>, outside: Outside) {
  for index in 0..moves.size {
    invariant every i in 0..index {
      identical(moves[i], standstill) or not is_stopped(inside, i, moves[i].distance, outside)
    }

    if is_stopped(inside, index, moves[index].distance, outside) { moves[index] = standstill }
  }

  inside.slide_all(moves)
}

// A halt stops every slug, and lemonade gets past neither a thumb nor her lips.
fn is_stopped(inside: Tube, index: Int, distance: Step, outside: Outside) -> Bool {
  end = if distance < 0 { End.star } else { End.heart }
  outside.halts or (inside.slug_at(end) == index and outside.openings.at(end).cover != :open)
}

// Where each slug goes by its own weight and speed, and the air on either side of it.
fn free_moves(inside: Tube, outside: Outside) -> List<Move> {
  pressures = List.filled_by(inside.air.size, pocket => pressure_in(inside, pocket))
  List.filled_by(inside.slugs.size, index => {
    slug = inside.slugs[index]
    push = pressures[index] - pressures[index + 1] + fall_along(slug, outside.joints)
    speed = next_speed(slug, push, cling_of(inside, index, outside))
    Move { distance: step_of(speed * tick_seconds), speed }
  })
}

fn step_of(drops: F64) -> Step {
  (drops * F64(tube.drop_length)).to_int_clamped(-longest_step, longest_step)
}

// However a slug winds, gravity pushes it only by how much lower one of its ends is than the other.
fn fall_along(slug: Slug, joints: [Point], after: Step = 0) -> F64 {
  height_at(joints, slug.to() + after) - height_at(joints, slug.from + after)
}

// What bulges out of an end has no weight, since the pressure outside is measured at the tip.
fn height_at(joints: [Point], mark: Int) -> F64 {
  curve.point_at(joints, in_drops(mark.clamp(0, tube.length))).y
}

// The push that it takes to start a slug.
fn cling_of(inside: Tube, index: Int, outside: Outside) -> F64 {
  is_at_a_surface = End.all.any(end => {
    opening = outside.openings.at(end)
    inside.slug_nearest(end) == index
      and inside.gap_at(end) <= tube.wetting_distance
      and opening.glass is some(holder)
      and (opening.tip.y - outside.glasses[holder].surface()).abs() <= near_a_surface
  })

  if is_at_a_surface { clinging_push_at_a_surface } else { clinging_push }
}

fn next_speed(slug: Slug, push: F64, cling: F64) -> F64 {
  if slug.speed.abs() < clinging_speed and push.abs() < cling { return 0.0 }
  force = push * room.gravity / (tube.pixels_a_drop * tube.pixels_a_drop)
  drag = end_drag * slug.speed * slug.speed.abs()
  acceleration = (force - drag) / (F64(slug.drops.size) + added_mass) - wall_friction * slug.speed
  (slug.speed + acceleration * tick_seconds).clamp(-top_speed, top_speed)
}

// Every drop in order, once it has blended for a tick with the others in its own slug.
pub spec fn blended(slugs: [Slug]) -> [Tint] { slugs.flat_map(slug => slug.blended(blend_share)) }

pub fn blend(edit inside: Tube) {
  claim inside.amount() == old inside.amount()
  claim identical(lined_up(inside.slugs), blended(old inside.slugs))
  claim places(inside.slugs) == places(old inside.slugs)

  for index in 0..inside.slugs.size {
    invariant every i, was in old inside.slugs {
      inside.slugs[i].from == was.from
        and identical(
          inside.slugs[i].drops,
          if i < index { was.blended(blend_share) } else { was.drops },
        )
    }

    inside.blend(index, blend_share)
  }

  proof flat_map_same(inside.slugs, it => it.places(), old inside.slugs, it => it.places())
}
