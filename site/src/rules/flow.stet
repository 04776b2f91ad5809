// How slugs move. Nothing here adds or removes a drop. Pressures are in the units of air.stet.
import ./air { air_for, pressure_in, set_pressure, stretch_for }
import ./breath { Cover, Way }
import ./curve
import ./gentleness { gentle_end }
import ./glass { Glass }
import ./opening { Opening }
import ./room { Point, tick_seconds }
import ./sliding { has_only_slid }
import ./tint { Tint }
import ./tube {
  Both, End, Move, Slug, Tube, are_apart, are_still, in_drops, lined_up, longest_step, places,
}

const blowing_pressure = 760.0
const sipping_pressure = -560.0

// A full sip from a glass always pulls this much harder than it takes to hold the lemonade up.
const least_pull = 100.0

// Her breath fades as the lemonade runs away from it, and can't push it faster than this many drops
// a second.
const breath_speed = 90.0

// A gentle breath moves lemonade at this many drops a second, however much that weighs.
const gentle_pace = 20.0

// Each slug is as hard to start or stop as if it had this many more drops.
const added_mass = 3.0
const wall_friction = 0.4
const end_drag = 0.4

// A slug that's slower than this, in drops a second, clings to the straw against a slight push.
// That's more than one drop raises a surface by, or it could go in and out of its glass for ever.
const clinging_speed = 0.05
const clinging_push = 1.5 * glass.depth_of_a_drop

// At a surface, one drop can cover a tip or bare it, and the first in a glass brings a whole film.
// So a slug clings this much harder in an end that's within this far of a surface.
const surface_cling = 1.5 * (glass.film_depth + glass.depth_of_a_drop)

// This is in drops a second.
const top_speed = in_drops(longest_step) / tick_seconds

// How fast the colors of neighboring drops run together.
const blend_rate = 30.0
const blend_share = blend_rate * tick_seconds

// How many marks a slug goes toward the heart in a tick.
type Step = Int where -longest_step <= it <= longest_step

// Moves every slug by a tick, or else halts them all. `joints` is the straw's shape, with a link
// for each drop.
pub fn push_slugs(
  edit inside: Tube,
  joints: [Point],
  openings: Both<Opening>,
  glasses: [Glass],
  halts: Bool,
) {
  claim inside.amount() == old inside.amount()
  claim inside.slugs.size == old inside.slugs.size
  claim every i in 0..inside.slugs.size {
    identical(inside.slugs[i].drops, (old inside.slugs)[i].drops)
  }

  claim if are_apart(old inside.slugs) {
    has_only_slid(places(old inside.slugs), places(inside.slugs))
  } by {
    sliding.whole_slugs_slide(old inside.slugs, inside.slugs)
  }

  // A slug stops at a thumb or her lips, and doesn't bulge on through.
  claim every end: End {
    openings.at(end).cover == :open
      or inside.gap_at(end) >= min(old inside.gap_at(end), -longest_step)
  }

  claim if halts {
    are_still(inside.slugs)
      and every i, was in old inside.slugs { inside.slugs[i].from == was.from }
  }

  // Only a gentle breath is treated gently.
  claim if every end: End { not openings.at(end).cover.is_gentle_breath() } {
    steps_led_from never called and hold_up never called and puff never called
  }

  filling = filling_end(openings, glasses)
  if filling is some(lips) and not openings.at(lips).cover.is_gentle_breath() {
    draw_up(edit inside, lips, joints)
  }

  waiting = if filling is some(lips) { slug_at(lips, inside) } else { none }
  pressures = List.filled_by(inside.air.size, pocket => pressure_in(inside, pocket))
  leading = leading_end(inside, openings)
  led_steps = leading.map(lips => {
    steps_led_from(lips, openings.at(lips).cover, filling is not none, inside, joints)
  })

  moves = List.filled_by(inside.slugs.size, index => {
    move = if led_steps is some(steps) {
      Move { distance: steps[index], speed: in_drops(steps[index]) / tick_seconds }
    } else {
      push = pressures[index] - pressures[index + 1] + fall_along(inside.slugs[index], joints)
      speed = next_speed(inside.slugs[index], push, cling_of(inside, index, openings, glasses))
      Move { distance: step_of(speed * tick_seconds), speed }
    }

    is_stopped =
      halts or waiting == index or is_stopped_by_cover(inside, index, move.distance, openings)
    if is_stopped { Move { distance: 0, speed: 0.0 } } else { move }
  })

  inside.slide_all(moves)
  if leading is some(lips) {
    hold_up(edit inside, lips, joints, pressures[inside.pocket_at(lips.other())])
  } else if gentle_end(openings) is some(lips) {
    puff(edit inside, lips, openings.at(lips).cover)
  }
}

fn step_of(drops: F64) -> Step {
  (drops * F64(tube.drop_length)).to_int_clamped(-longest_step, longest_step)
}

// The end where she's sipping, if the other is open and under a surface. She can then fill the
// straw: a slug that reaches her lips waits there, and the air behind it slips past.
pub fn filling_end(openings: Both<Opening>, glasses: [Glass]) -> End? {
  End.all.first_where(end => {
    far = openings.at(end.other())
    openings.at(end).cover is :lips(:sip, _)
      and far.cover == :open
      and far.dipped_in(glasses) is not none
  })
}

// The index of the slug that has reached her lips.
fn slug_at(lips: End, inside: Tube) -> Int? {
  if inside.gap_at(lips) <= 0 { slug_toward(lips, inside, inside.slugs.size - 1) } else { none }
}

// A full sip from a glass pulls on the air ahead of the slugs that are still on their way. It pulls
// harder if they would otherwise be too heavy to lift.
fn draw_up(edit inside: Tube, lips: End, joints: [Point]) {
  claim identical(inside.slugs, old inside.slugs)

  coming = inside.slugs.size - (if slug_at(lips, inside) is none { 0 } else { 1 })
  var holding = pressure_in(inside, inside.pocket_at(lips.other()))
  for passed in 0..coming {
    holding += lips.outward * fall_along(inside.slugs[slug_toward(lips, inside, passed)], joints)
  }

  ahead = if lips == :heart { coming } else { inside.slugs.size - coming }
  if coming > 0 {
    set_pressure(edit inside, ahead, min(sipping_pressure, holding - least_pull))
  }
}

// A gentle breath leads any slugs along, if the other end is open. It keeps every pocket at just
// the pressure that holds them up, so that none is left pushing when she lets go.
fn leading_end(inside: Tube, openings: Both<Opening>) -> End? {
  lips = try gentle_end(openings)
  if openings.at(lips.other()).cover == :open and not inside.slugs.is_empty() { lips } else { none }
}

// The slug that's furthest from her lips keeps the pace. Each of the others stretches or squeezes
// the air beyond it by just enough to hold up the slugs beyond that.
fn steps_led_from(
  lips: End,
  cover: Cover,
  is_filling: Bool,
  inside: Tube,
  joints: [Point],
) -> List<Step> {
  is_blocked = cover is :lips(:sip, _) and inside.gap_at(lips) <= 0 and not is_filling
  toward = if cover is :lips(:sip, _) { lips } else { lips.other() }
  var step = if is_blocked { 0 } else { step_of(toward.outward * gentle_pace * tick_seconds) }
  var pressure = pressure_in(inside, inside.pocket_at(lips.other()))
  var steps = List<Step>.filled(inside.slugs.size, 0)
  for passed in 0..steps.size {
    index = slug_toward(lips, inside, passed)
    if passed > 0 {
      beyond = if lips == :heart { index } else { index + 1 }
      step = step_of(in_drops(step) + lips.outward * stretch_for(inside, beyond, pressure))
    }

    steps[index] = step
    pressure += lips.outward * fall_along(inside.slugs[index], joints, after: step)
  }

  steps
}

// Counting from the far end toward her lips, this is a slug's index.
fn slug_toward(lips: End, inside: Tube, passed: Int) -> Int {
  if lips == :heart { passed } else { inside.slugs.size - 1 - passed }
}

// Gives each pocket just the air that bears the weight of the slugs beyond it. One between two
// slugs has that already, unless they were swinging or one was stopped at her lips.
fn hold_up(edit inside: Tube, lips: End, joints: [Point], far_pressure: F64) {
  claim identical(inside.slugs, old inside.slugs)

  var pressure = far_pressure
  for passed in 0..inside.slugs.size {
    index = slug_toward(lips, inside, passed)
    pressure += lips.outward * fall_along(inside.slugs[index], joints)
    behind = if lips == :heart { index + 1 } else { index }
    set_pressure(edit inside, behind, pressure)
  }
}

// With no slug to lead, or nowhere to lead it, a gentle breath moves air at its pace. It gets to
// her full strength in the end.
fn puff(edit inside: Tube, lips: End, cover: Cover) {
  claim identical(inside.slugs, old inside.slugs)

  pocket = inside.pocket_at(lips)
  goal = air_for(
    inside,
    pocket,
    if cover is :lips(:sip, _) { sipping_pressure } else { blowing_pressure },
  )
  most = gentle_pace * tick_seconds
  inside.set_air(pocket, inside.air[pocket] + (goal - inside.air[pocket]).clamp(-most, most))
}

// However a slug winds, gravity pushes it only by how much lower one of its ends is than the other.
fn fall_along(slug: Slug, joints: [Point], after: Step = 0) -> F64 {
  height_at(joints, slug.to() + after) - height_at(joints, slug.from + after)
}

// What bulges out of an end has no weight, since the pressure outside is measured at the tip.
fn height_at(joints: [Point], mark: Int) -> F64 {
  curve.point_at(joints, in_drops(mark.clamp(0, tube.length))).y
}

// The push that it takes to start a slug.
fn cling_of(inside: Tube, index: Int, openings: Both<Opening>, glasses: [Glass]) -> F64 {
  is_at_a_surface = End.all.any(end => {
    opening = openings.at(end)
    index == slug_toward(end, inside, inside.slugs.size - 1)
      and inside.gap_at(end) <= tube.wetting_distance
      and opening.glass is some(holder)
      and (opening.tip.y - glasses[holder].surface()).abs() <= surface_cling
  })

  if is_at_a_surface { surface_cling } else { clinging_push }
}

fn next_speed(slug: Slug, push: F64, cling: F64) -> F64 {
  if slug.speed.abs() < clinging_speed and push.abs() < cling { return 0.0 }
  force = push * room.gravity / (tube.pixels_a_drop * tube.pixels_a_drop)
  drag = end_drag * slug.speed * slug.speed.abs()
  acceleration = (force - drag) / (F64(slug.drops.size) + added_mass) - wall_friction * slug.speed
  (slug.speed + acceleration * tick_seconds).clamp(-top_speed, top_speed)
}

// Lemonade gets past neither a thumb nor her lips.
fn is_stopped_by_cover(inside: Tube, index: Int, distance: Int, openings: Both<Opening>) -> Bool {
  (end, ahead) = if distance < 0 { (End.star, index) } else { (End.heart, index + 1) }
  ahead == inside.pocket_at(end) and inside.gap(ahead) <= 0 and openings.at(end).cover != :open
}

// A full breath keeps the pocket at her lips at her own pressure.
pub fn breathe_fully(edit inside: Tube, lips: End, way: Way) {
  claim identical(inside.slugs, old inside.slugs)

  pressure = match way {
    :blow => blowing_pressure * (1.0 + inside.outflow_at(lips) / breath_speed)
    :sip => sipping_pressure
  }

  set_pressure(edit inside, inside.pocket_at(lips), pressure)
}

// Every drop in order, once it has blended for a tick with the others in its own slug.
pub spec fn blended(slugs: [Slug]) -> [Tint] { slugs.flat_map(slug => slug.blended(blend_share)) }

pub fn blend(edit inside: Tube) {
  claim inside.amount() == old inside.amount()
  claim identical(lined_up(inside.slugs), blended(old inside.slugs))
  claim places(inside.slugs) == places(old inside.slugs)

  for index in 0..inside.slugs.size {
    invariant every i, was in old inside.slugs {
      inside.slugs[i].from == was.from
        and identical(
          inside.slugs[i].drops,
          if i < index { was.blended(blend_share) } else { was.drops },
        )
    }

    inside.blend(index, blend_share)
  }

  proof flat_map_same(inside.slugs, it => it.places(), old inside.slugs, it => it.places())
}
