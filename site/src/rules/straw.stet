// The straw's shape, and which glasses its ends are standing in.
import ./bending { Pull, last_joint, link_length }
import ./breath { Cover }
import ./coils { Stretch }
import ./curve
import ./glass { Glass }
import ./opening { Opening }
import ./room { Point, point }
import ./tube { Both, End }
import ./turning { Turned }

part straw/floors

// An end that's put in a glass stands upright there, and goes wherever the glass goes. `offset` is
// from the middle of that glass's floor to the tip.
data Seat { glass: Int, offset: Point }

// A new shape that the straw is on its way to.
data Change { goal: List<Point>, ticks_left: Int }

pub type Straw {
  pub readonly joints: List<Point>,
  seats: Both<Seat?> = Both { star: none, heart: none },
  pub readonly is_resting: Bool = false,
  change: Change? = none,
  // This lasts from when she turns the straw until she next bends it.
  turned: Turned? = none,
}
  claim @joints.size == last_joint + 1

pub const hand_strength = 220.0
const tip_strength = 2000.0
const stem_strength = 250.0

// Without these, a hard tug would fold the straw down through the side of its glass.
const links_above_rim = 2

// A tip that's dragged this far from its seat slips out of it.
const slipping_distance = 45.0

// A seated tip keeps this far from a glass's sides.
const side_clearance = 14.0

const ticks_to_change = room.ticks_a_second / 2

// Each tick of a change goes this many times an even share of the way that's left. That distance
// then shrinks as the cube of the time that's left, so the straw starts briskly and stops softly.
const easing = 3.0

pub fn Straw.new(take joints: List<Point>) -> Straw {
  require joints.size == last_joint + 1

  Straw { joints }
}

// The joint that's `inset` links in from an end.
pub fn joint_of(end: End, inset: Int = 0) -> Int {
  match end {
    :star => inset
    :heart => last_joint - inset
  }
}

pub fn Straw.tip(self, end: End) -> Point { @joints[joint_of(end)] }

// Followed back from its tip, the straw stays inside the glass until it's above the rim.
pub spec fn Straw.comes_over_rim(self, end: End, of: Glass) -> Bool {
  any links in 1..=last_joint {
    @joints[joint_of(end, inset: links)].y < of.rim()
      and every inset in 0..links { of.surrounds(@joints[joint_of(end, inset: inset)]) }
  }
}

pub fn Straw.opening(self, end: End, cover: Cover, glasses: [Glass]) -> Opening {
  claim result.cover == cover
  claim identical(result.tip, @joints[if end == :star { 0 } else { last_joint }])
  claim match result.glass {
    some(index) => 0 <= index < glasses.size and @comes_over_rim(end, glasses[index])
    none => every it in glasses { not @comes_over_rim(end, it) }
  }

  outward = curve.direction_at(@joints, F64(joint_of(end))) * end.outward
  Opening { tip: @tip(end), outward, cover, glass: glasses.find_where(it => @enters(end, it)) }
}

// An end is in a glass only if it came over the rim. Otherwise it's just passing in front.
pub fn Straw.enters(self, end: End, into: Glass) -> Bool {
  claim result == @comes_over_rim(end, into)

  for inset in 0..=last_joint {
    joint = @joints[joint_of(end, inset: inset)]
    if not into.surrounds(joint) { return inset > 0 and joint.y < into.rim() }
  }

  false
}

// All of the straw passes in front of the glasses, but for an end that has come in over a rim.
pub fn Straw.in_front_of(self, glasses: [Glass]) -> Stretch {
  Stretch { from: @first_in_front(:star, glasses), to: @first_in_front(:heart, glasses) }
}

fn Straw.first_in_front(self, end: End, glasses: [Glass]) -> Int {
  holder = glasses.first_where(it => @enters(end, it)) else return joint_of(end)
  var inset = 0
  while holder.surrounds(@joints[joint_of(end, inset: inset)]) { inset += 1 }
  joint_of(end, inset: inset)
}

// Bends the straw for a tick, toward its seats and toward the hand that's pulling it.
pub fn Straw.bend(edit self, glasses: [Glass], hand: Pull?) {
  @update_seats(glasses, hand)
  kink_before = bending.worst_kink(@joints)
  pulls = @all_pulls(glasses, hand)
  moved = bending.step(edit @joints, pulls, own_shape: @turned?.unsquashed())
  is_taut = @is_pulled_taut(kink_before)
  if is_taut { @seats.at(end_to_slip(hand)) = none }
  @is_resting = moved < bending.stillness and not is_taut and not @is_knotted()
}

// An end that she holds is seated wherever she takes it. Any other stays until it's dragged out.
fn Straw.update_seats(edit self, glasses: [Glass], hand: Pull?) {
  for end in End.all {
    if hand is some(pull) and pull.joint == joint_of(end) {
      @seats.at(end) = seat_for(pull.toward, glasses)
    } else if @has_slipped(end, glasses) {
      @seats.at(end) = none
    }
  }
}

// Once the end that she holds has a seat, that pulls it in place of her hand.
fn Straw.all_pulls(self, glasses: [Glass], hand: Pull?) -> List<Pull> {
  var pulls = @seat_pulls(glasses)
  pull = hand else return pulls
  holds_a_seated_end =
    End.all.any(end => pull.joint == joint_of(end) and @seats.at(end) is not none)
  if not holds_a_seated_end { pulls.push(pull) }
  pulls.append(@floor_pulls(glasses, pulls, pull.joint))
  pulls
}

// Two glasses can pull hard enough to kink the straw between them.
fn Straw.is_pulled_taut(self, kink_before: F64) -> Bool {
  End.all.all(end => @seats.at(end) is not none) and bending.worst_kink(@joints) > kink_before
}

// A taut straw slips out at the star, unless she's holding that.
fn end_to_slip(hand: Pull?) -> End {
  if hand?.joint == joint_of(:star) { :heart } else { :star }
}

// A loop that's stood up in a glass pulls into a knot, which barely moves before it comes undone.
// A turned straw may keep a kink, since its own shape may have one.
fn Straw.is_knotted(self) -> Bool { @turned is none and bending.worst_kink(@joints) != 0.0 }

fn Straw.has_slipped(self, end: End, glasses: [Glass]) -> Bool {
  seat = @seats.at(end) else return false
  (seat.tip(glasses) - @tip(end)).length() > slipping_distance
}

// Skips ahead to the shape that the straw would come to rest in.
pub fn Straw.settle(edit self, glasses: [Glass]) {
  for end in End.all { @seats.at(end) = seat_for(@tip(end), glasses) }
  bending.settle(edit @joints, @seat_pulls(glasses))
}

fn Straw.seat_pulls(self, glasses: [Glass]) -> List<Pull> {
  var pulls = List<Pull>()
  for end in End.all {
    seat = @seats.at(end) else continue

    // She may have left it leaning over the rim, and it comes back just so.
    if @turned is some(turned) and turned.is_back_in(end, glasses[seat.glass]) {
      if @lift_onto_floor(end, glasses[seat.glass]) is some(pull) { pulls.push(pull) }
    } else {
      pulls.append(seat.pulls(end, glasses))
    }
  }

  pulls
}

// The shape that the straw springs back to, once it's been turned.
pub spec fn Straw.remembered(self) -> List<Point>? { @turned?.shape }

// Turns the whole straw clockwise about its middle, which takes its ends out of their glasses.
pub fn Straw.turn(edit self, radians: F64, glasses: [Glass]) {
  claim identical(@remembered(), some((old @remembered()) else (old @joints)))

  var turned = @turned.take() else Turned {
    shape: @joints,
    floors: Both { star: @floor_under(:star, glasses), heart: @floor_under(:heart, glasses) },
  }

  turned.radians += radians
  @joints = curve.turned(@joints, radians)
  _ = bending.step(edit @joints, [], own_shape: turned.unsquashed())
  @turned = turned
  @seats = Both { star: none, heart: none }
  @is_resting = false
}

fn Straw.floor_under(self, end: End, glasses: [Glass]) -> Point? {
  glasses.first_where(it => @enters(end, it))?.floor
}

// Very rarely, a loop that the walls have rolled along the straw stays there once it's turned back.
// A shape that was turned before its kink had eased out is better left.
pub fn Straw.undo_any_snag(edit self) {
  turned = @turned else return
  is_loose = End.all.all(end => @seats.at(end) is none)
  if not (@is_resting and is_loose and turned.is_back()) { return }
  goal = curve.fitted(turned.shape)
  if curve.furthest_apart(goal, @joints) > link_length and bending.worst_kink(goal) == 0.0 {
    @change = Change { goal, ticks_left: ticks_to_change }
  }
}

// Makes the shape that the straw has now its own, however squashed it is.
pub fn Straw.stop_springing(edit self) { @turned = none }

// The shape that the straw has, or is changing to.
pub fn Straw.shape(self) -> [Point] {
  if @change is some(change) { change.goal } else { @joints }
}

pub fn Straw.is_changing(self) -> Bool { @change is not none }

// Changes to a new shape, whose ends may be anywhere.
pub fn Straw.change_to(edit self, take shape: List<Point>, glasses: [Glass]) {
  var changed = Straw(shape)
  changed.settle(glasses)
  @seats = changed.seats
  @start_changing(changed.joints)
}

// Changes to a shape that's been given the straw's length, while the ends stay where they are.
// Returns false, and does nothing, if the ends wouldn't stay or the straw would kink.
pub fn Straw.refit(edit self, take shape: List<Point>, glasses: [Glass]) -> Bool {
  ends = [0, 1, 2, last_joint - 2, last_joint - 1, last_joint]
  holding = ends.map(joint => Pull { joint, toward: @shape()[joint], strength: hand_strength })
  bending.settle(edit shape, holding + @seat_pulls(glasses))
  bending.settle(edit shape, @seat_pulls(glasses))
  if holding.any(it => (shape[it.joint] - it.toward).length() > link_length / 2.0) { return false }
  if bending.worst_kink(shape) > 0.0 { return false }
  @start_changing(shape)
  true
}

fn Straw.start_changing(edit self, take goal: List<Point>) {
  @change = Change { goal, ticks_left: ticks_to_change }
  @stop_springing()
  @is_resting = false
}

// Eases a tick closer to the new shape. Returns false if there's none.
pub fn Straw.keep_changing(edit self) -> Bool {
  var change = @change.take() else return false
  share = min(easing / F64(change.ticks_left), 1.0)
  for i, goal in change.goal { @joints[i] = @joints[i].mix(goal, share) }
  change.ticks_left -= 1
  if share < 1.0 { @change = change }
  true
}

// Seats any loose end that has been left within a glass's outline. One that's still springing back
// may only be passing through.
pub fn Straw.seat_ends(edit self, glasses: [Glass]) {
  if @turned is not none and not @is_resting { return }
  for end in End.all {
    tip = @tip(end)
    if @seats.at(end) is none and glasses.any(it => is_in_or_under(it, tip, glass.base_thickness)) {
      @seats.at(end) = seat_for(tip, glasses)
      @is_resting = false
    }
  }
}

fn seat_for(place: Point, glasses: [Glass]) -> Seat? {
  index = try glass_meant_by(place, glasses)
  offset = place - glasses[index].floor
  reach = glass.half_width - side_clearance
  Seat { glass: index, offset: above_the_floor(point(offset.x.clamp(-reach, reach), offset.y)) }
}

pub fn Straw.stands_in(self, index: Int) -> Bool {
  End.all.any(end => @seats.at(end)?.glass == index)
}

fn Seat.tip(self, glasses: [Glass]) -> Point { glasses[@glass].floor + @offset }

// How many links of an end are held upright by the glass that it's in.
pub fn Straw.upright_links(self, end: End) -> Int { @seats.at(end)?.upright_links() else 0 }

fn Seat.upright_links(self) -> Int {
  inside = (glass.height + @offset.y) / link_length
  inside.ceil().to_int_clamped(0, last_joint / 2) + links_above_rim
}

// These hold the straw upright from its tip until it's clear of the rim.
fn Seat.pulls(self, end: End, glasses: [Glass]) -> List<Pull> {
  List.filled_by(@upright_links() + 1, inset => Pull {
    joint: joint_of(end, inset: inset),
    toward: @tip(glasses) - point(0.0, F64(inset) * link_length),
    strength: if inset == 0 { tip_strength } else { stem_strength },
  })
}
