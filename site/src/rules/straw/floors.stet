// How a glass's floor stops an end. The straw's bending knows nothing of glasses, so each way that
// a tip could get under a floor is met by itself:
// - She drags the end down through it. `stopped_by_floor` stops her aim at the floor.
// - An end is put at the floor or just under it, by her aim, a drawn line or a moving glass.
//   `glass_meant_by` and `above_the_floor` give it a seat inside, which holds it from then on.
// - She pushes the end down by the straw above it, so it has no seat. `floor_pulls` holds it up.
// - A turned straw springs back, while its seat leaves it free to lean. `lift_onto_floor` holds it
//   up.
part of straw

// A seated tip keeps this far above the floor, which is under the film of even one drop.
const floor_clearance = glass.film_depth / 2.0

// A tip that's springing back may sink until it's this far above the floor. That's lower than its
// seat, so one that comes back just where it was isn't disturbed, and yet it's inside the glass.
const least_clearance = floor_clearance / 2.0

// An end that's put this far under a glass's floor is still meant to be in the glass.
const floor_forgiveness = 50.0

// How far an end can follow her hand from one place to the next. A floor stops it, unless she goes
// round the side. This goes by her hand's path, so that her speed makes no difference.
pub fn Straw.stopped_by_floor(self, end: End, from: Point, to: Point, glasses: [Glass]) -> Point {
  start = @seats.at(end)?.tip(glasses) else from
  glass = glasses.first_where(it => it.floor_lies_between(start, to)) else return to
  point(to.x, glass.floor.y)
}

fn glass_meant_by(place: Point, glasses: [Glass]) -> Int? {
  glasses.find_where(it => is_in_or_under(it, place, floor_forgiveness))
}

fn is_in_or_under(glass: Glass, place: Point, depth: F64) -> Bool {
  glass.surrounds(place) or glass.surrounds(place - point(0.0, depth))
}

// The nearest that a seated tip can be to this offset from the middle of a floor.
fn above_the_floor(offset: Point) -> Point { point(offset.x, min(offset.y, -floor_clearance)) }

// She may push a loose end into a glass by another part of the straw. For as long as `pulls` would
// take it through the floor, it stands on that floor, though it can still slide along it.
fn Straw.floor_pulls(self, glasses: [Glass], pulls: [Pull], held: Int) -> List<Pull> {
  End.all.flat_map(end => {
    if held == joint_of(end) or @seats.at(end) is not none { return [] }
    index = glasses.find_where(it => @enters(end, it)) else return []
    var unstopped = copy @joints
    _ = bending.step(edit unstopped, pulls)
    offset = unstopped[joint_of(end)] - glasses[index].floor
    if offset.y < -floor_clearance { return [] }
    Seat { glass: index, offset: above_the_floor(offset) }.pulls(end, glasses)
  })
}

// This pulls on the tip alone, so the end keeps its lean.
fn Straw.lift_onto_floor(self, end: End, holder: Glass) -> Pull? {
  toward = point(@tip(end).x, holder.floor.y - least_clearance)
  if @tip(end).y > toward.y {
    Pull { joint: joint_of(end), toward, strength: tip_strength }
  } else {
    none
  }
}
