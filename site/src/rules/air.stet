// The pockets of air between the slugs, which act as springs.
//
// A pressure is given as the height of lemonade that it could hold up, in pixels, beyond what the
// room's own air does.
import ./room { tick_seconds }
import ./tube { End, Tube, in_drops }

// Real air is four times as stiff. This is soft enough to see it bounce.
const room_pressure = 2600.0

// Each pocket acts as if it had this much more air, in drops, so a tiny one isn't endlessly stiff.
const cushion = 1.0
const air_damping = 12.0

// How readily squeezed air fizzes out from between two slugs. Without this they could never touch.
const fizz_rate = 0.2

// This is Boyle's law, with some damping for a pocket that has a slug on each side.
pub fn pressure_in(inside: Tube, pocket: Int) -> F64 {
  closing_speed = if 0 < pocket < inside.slugs.size {
    inside.slugs[pocket - 1].speed - inside.slugs[pocket].speed
  } else {
    0.0
  }

  springiness = room_pressure * (inside.air[pocket] + cushion) + air_damping * closing_speed
  springiness / space_in(inside, pocket) - room_pressure
}

fn space_in(inside: Tube, pocket: Int) -> F64 { in_drops(max(inside.gap(pocket), 0)) + cushion }

// How much air would give a pocket this pressure.
pub fn air_for(inside: Tube, pocket: Int, pressure: F64) -> F64 {
  space_in(inside, pocket) * (1.0 + pressure / room_pressure) - cushion
}

// How many drops longer a pocket would have to be, for its air to have this pressure.
pub fn stretch_for(inside: Tube, pocket: Int, pressure: F64) -> F64 {
  (inside.air[pocket] + cushion) / (1.0 + pressure / room_pressure) - space_in(inside, pocket)
}

pub fn set_pressure(edit inside: Tube, pocket: Int, pressure: F64) {
  claim identical(inside.slugs, old inside.slugs)

  inside.set_air(pocket, air_for(inside, pocket, pressure))
}

// Lets air in or out at an open end that's `depth` under a surface, and returns how much of it
// bubbled out there.
pub fn vent(edit inside: Tube, end: End, depth: F64) -> F64 {
  claim identical(inside.slugs, old inside.slugs)

  pocket = inside.pocket_at(end)
  balanced = air_for(inside, pocket, depth)
  escaping = inside.air[pocket] - balanced
  air_meets_lemonade = depth > 0.0 and inside.gap(pocket) > tube.wetting_distance

  // Under a surface there's no air to be had, and a drop comes in instead.
  if air_meets_lemonade and escaping <= 0.0 { return 0.0 }
  inside.set_air(pocket, balanced)
  if air_meets_lemonade { escaping } else { 0.0 }
}

pub fn fizz(edit inside: Tube) {
  claim identical(inside.slugs, old inside.slugs)

  for pocket in 1..inside.slugs.size {
    squeeze = max(pressure_in(inside, pocket), 0.0)
    inside.set_air(pocket, inside.air[pocket] - fizz_rate * squeeze.sqrt() * tick_seconds)
  }
}
