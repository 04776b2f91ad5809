// All that her breath does inside the straw. No other file sets the air for it.
// - A full breath only sets the air at her lips, and leaves the slugs to move freely.
// - A full Sip from a glass also pulls past what has reached her lips, so as to fill the straw.
// - A gentle breath moves the slugs itself, and then sets the air to suit.
part of flow

const blowing_pressure = 760.0
const sipping_pressure = -560.0

// A full sip from a glass always pulls this much harder than it takes to hold the lemonade up.
const least_pull = 100.0

// Her breath fades as the lemonade runs away from it, and can't push it faster than this many drops
// a second.
const breath_speed = 90.0

// A gentle breath moves lemonade at this many drops a second, however much that weighs.
const gentle_pace = 20.0

// A full breath keeps the pocket at her lips at her own pressure. This happens as each end takes
// its turn, before the slugs are pushed, since an empty straw's other end lets out the same air.
pub fn breathe_fully(edit inside: Tube, lips: End, way: Way) {
  claim identical(inside.slugs, old inside.slugs)

  pressure = match way {
    :blow => blowing_pressure * (1.0 + inside.outflow_at(lips) / breath_speed)
    :sip => sipping_pressure
  }

  set_pressure(edit inside, inside.pocket_at(lips), pressure)
}

// The end where she's sipping, if the other is open and under a surface. She can then fill the
// straw: a slug that reaches her lips waits there, and the air behind it slips past.
pub fn filling_end(openings: Both<Opening>, glasses: [Glass]) -> End? {
  End.all.first_where(end => {
    far = openings.at(end.other())
    openings.at(end).cover is :lips(:sip, _)
      and far.cover == :open
      and far.dipped_in(glasses) is not none
  })
}

fn wait_at(lips: End, inside: Tube, edit moves: [Move]) {
  if inside.slug_at(lips) is some(index) { moves[index] = standstill }
}

fn fill_at_full_strength(edit inside: Tube, lips: End, outside: Outside) {
  draw_up(edit inside, lips, outside.joints)
  var moves = free_moves(inside, outside)
  wait_at(lips, inside, edit moves)
  slide(edit inside, moves, outside)
}

// She pulls on the air ahead of the slugs that are still on their way, and pulls harder if they
// would otherwise be too heavy to lift.
fn draw_up(edit inside: Tube, lips: End, joints: [Point]) {
  claim identical(inside.slugs, old inside.slugs)

  coming = inside.slugs.size - (if inside.slug_at(lips) is none { 0 } else { 1 })
  if coming == 0 { return }
  var load = Load.at_far_end(lips, inside)
  for _ in 0..coming { load.add_next_slug(inside, joints) }
  set_pressure(edit inside, load.pocket, min(sipping_pressure, load.pressure - least_pull))
}

// A gentle breath leads any slugs along, if the other end is open. It keeps every pocket at just
// the pressure that holds them up, so that none is left pushing when she lets go.
fn breathe_gently(edit inside: Tube, lips: End, way: Way, outside: Outside) {
  if outside.openings.at(lips.other()).cover == :open and not inside.slugs.is_empty() {
    far_end = Load.at_far_end(lips, inside)
    slide(edit inside, led_moves(inside, far_end, way, outside), outside)
    hold_up(edit inside, far_end, outside.joints)
  } else {
    slide(edit inside, free_moves(inside, outside), outside)
    puff(edit inside, lips, way)
  }
}

// The slug that's furthest from her lips keeps the pace. Each of the others stretches or squeezes
// the air beyond it by just enough to hold up the slugs beyond that.
fn led_moves(inside: Tube, far_end: Load, way: Way, outside: Outside) -> List<Move> {
  lips = far_end.lips
  is_filling = filling_end(outside.openings, outside.glasses) == lips
  is_blocked = way == :sip and inside.slug_at(lips) is not none and not is_filling
  toward = if way == :sip { lips } else { lips.other() }
  var step = if is_blocked { 0 } else { step_of(toward.outward * gentle_pace * tick_seconds) }
  var load = far_end, moves = List.filled(inside.slugs.size, standstill)
  for passed in 0..moves.size {
    if passed > 0 {
      step =
        step_of(in_drops(step) + lips.outward * stretch_for(inside, load.pocket, load.pressure))
    }

    moves[load.next_slug()] = Move { distance: step, speed: in_drops(step) / tick_seconds }
    load.add_next_slug(inside, outside.joints, after: step)
  }

  if is_filling { wait_at(lips, inside, edit moves) }
  moves
}

// Gives each pocket just the air that bears the weight of the slugs beyond it. One between two
// slugs has that already, unless they were swinging or one was stopped at her lips.
fn hold_up(edit inside: Tube, far_end: Load, joints: [Point]) {
  claim identical(inside.slugs, old inside.slugs)

  var load = far_end
  for _ in 0..inside.slugs.size {
    load.add_next_slug(inside, joints)
    set_pressure(edit inside, load.pocket, load.pressure)
  }
}

// With no slug to lead, or nowhere to lead it, a gentle breath moves air at its pace. It gets to
// her full strength in the end.
fn puff(edit inside: Tube, lips: End, way: Way) {
  claim identical(inside.slugs, old inside.slugs)

  pocket = inside.pocket_at(lips)
  goal = air_for(inside, pocket, if way == :sip { sipping_pressure } else { blowing_pressure })
  most = gentle_pace * tick_seconds
  inside.set_air(pocket, inside.air[pocket] + (goal - inside.air[pocket]).clamp(-most, most))
}

// The slugs' weight, added up from the far end toward her lips. `pressure` is what `pocket` needs,
// to hold up all the slugs beyond it.
data Load { lips: End, pocket: Int, pressure: F64 }

fn Load.at_far_end(lips: End, inside: Tube) -> Load {
  pocket = inside.pocket_at(lips.other())
  Load { lips, pocket, pressure: pressure_in(inside, pocket) }
}

fn Load.next_slug(self) -> Int {
  if @lips == :heart { @pocket } else { @pocket - 1 }
}

// The slug is weighed where it will be `after` a step.
fn Load.add_next_slug(edit self, inside: Tube, joints: [Point], after: Step = 0) {
  @pressure += @lips.outward * fall_along(inside.slugs[@next_slug()], joints, after: after)
  @pocket += if @lips == :heart { 1 } else { -1 }
}
