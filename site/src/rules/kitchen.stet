// The whole toy: the straw, the lemonade, and what the child's hands and lips are doing.
import ./bending { Pull }
import ./breath { Breath, Cover, Strength, Way }
import ./bubbles { Bubbles }
import ./coils
import ./curve
import ./day { Day, Refusal, Visit, matches }
import ./glass { Glass }
import ./lemonade { Events, Lemonade, Passage, ends_in }
import ./opening { Opening }
import ./room { Point, point }
import ./stock
import ./straw { Straw }
import ./tube { Both, End, Tube, are_still, lined_up }

pub type Handle = joint(Int) | glass(Int)

// After she lets go, what she held has `ticks_left` to finish getting to where she took it.
pub data Grip { handle: Handle, toward: Point, ticks_left: Int? = none }

pub table Turn | radians_a_second: F64 {
  left         | -1.5
  right        | 1.5
}

pub type Kitchen {
  pub readonly straw: Straw,
  pub readonly lemonade: Lemonade,
  // Only the Stand has a day, and with it a cup and a bucket.
  pub readonly day: Day? = none,
  pub readonly bubbles: Bubbles = Bubbles(),
  pub readonly grip: Grip? = none,
  pub thumbs: Both<Bool> = Both { star: false, heart: false },
  // She has one mouth.
  pub breath: Breath? = none,
  pub turning: Turn? = none,
  pub is_mopping: Bool = false,
  ticks: Int = 0,
}
  claim @day is none or (@lemonade.total == 1500 and @lemonade.glasses.size == stock.cup + 1)
  // What has been served is just what the day's customers took.
  claim match @day {
    some(today) => @lemonade.served == today.drops_served()
    none => @lemonade.served == 0 and @lemonade.bucket.amount == 0
  }
  claim every method { @lemonade.total == old @lemonade.total }
  // Only these move lemonade, so their claims are the whole story.
  claim every pub method except [tick, serve, tip_out, next_day] {
    identical(@lemonade, old @lemonade)
  }
  claim every method except [serve, sell_out, next_day] { identical(@day, old @day) }
  claim every method { (@day is none) == (old @day is none) }
  // Nothing comes back from a customer or the bucket during a day.
  claim every method except [next_day] {
    @lemonade.served >= old @lemonade.served
      and @lemonade.bucket.amount >= old @lemonade.bucket.amount
  }

const follow_through = room.ticks_a_second
const ticks_to_mop_a_drop = 2

// This is in pixels a tick. It's slow enough for a seated end to keep up.
const glass_speed = 6.0

// Each glass needs this much of the table for the books that it stands on.
pub const glass_spacing = 170.0
pub const lowest_floor = room.table_top - glass.base_thickness
pub const highest_floor = 260.0

pub fn Kitchen.new(take straw: Straw, take lemonade: Lemonade) -> Kitchen {
  require lemonade.served == 0 and lemonade.bucket.amount == 0

  Kitchen { straw, lemonade }
}

pub fn Kitchen.new_stand(take straw: Straw, floors: [Point]) -> Kitchen {
  Kitchen { straw, lemonade: Lemonade(Tube(), stock.glasses_at(floors)), day: Day(1) }
}

// This end has come in over a glass's rim, and is under the surface that the glass had `earlier`.
spec fn Kitchen.is_dipped_in(self, end: End, index: Int, earlier: Lemonade) -> Bool {
  @lemonade.glasses.get(index) is some(cup)
    and earlier.glasses.get(index) is some(was)
    and @straw.comes_over_rim(end, cup)
    and Glass { ..cup, amount: was.amount }.submerges(@straw.tip(end))
}

// An end draws only while it's dipped. No drop passes a thumb, or her lips if they can reach.
spec fn Kitchen.allows(self, passed: Passage, end: End, earlier: Lemonade) -> Bool {
  is_dipped = any index in 0..earlier.glasses.size { @is_dipped_in(end, index, earlier) }
  is_uncovered = not @thumbs.at(end) and (is_dipped or @breath?.end != end)
  (not passed.drop_left or is_uncovered)
    and (not passed.drop_entered or (is_uncovered and is_dipped))
}

pub fn Kitchen.tick(edit self) -> Events {
  claim result.kept_the_order(old @lemonade.tube, @lemonade.tube)
  claim result.only_slid(old @lemonade.tube, @lemonade.tube)
  claim @thumbs == old @thumbs and @breath == old @breath
  claim @allows(result.passed.star, :star, old @lemonade)
  claim @allows(result.passed.heart, :heart, old @lemonade)

  // A glass loses lemonade only to an end that's dipped in it, which gets a drop of its color.
  claim @lemonade.glasses.size == old @lemonade.glasses.size
  claim every index, was in old @lemonade.glasses {
    @lemonade.glasses[index].amount >= was.amount or any end: End {
      result.passed.at(end).drop_entered
        and @is_dipped_in(end, index, old @lemonade)
        and ends_in(lined_up(@lemonade.tube.slugs), end, was.tint)
    }
  }

  // Neither turning nor waiting makes a turned straw forget its shape. Only her hand does.
  claim if old @straw.remembered() is not none and (old @grip is none or @turning is not none) {
    identical(@straw.remembered(), old @straw.remembered())
  }

  // As she lets go of a gentle breath, every slug stops.
  claim if old @lemonade.memory.last_gentle_end is some(lips) and @lips_at(lips) is none {
    are_still(@lemonade.tube.slugs)
  }

  // Her breath is gentle only at an end whose Thumb is on, and always if she can reach that end.
  claim if @lemonade.memory.last_gentle_end is some(lips) {
    @thumbs.at(lips) and @lips_at(lips) is not none
  }

  claim every end: End {
    if @thumbs.at(end) and @lips_at(end) is not none {
      @lemonade.memory.last_gentle_end == end
        or any index in 0..old @lemonade.glasses.size { @is_dipped_in(end, index, old @lemonade) }
    }
  }

  // At the Stand, no puddle is mopped into a glass.
  claim if @day is not none { Lemonade.mop never called }

  @ticks += 1
  @move_things()

  spec standing = @lemonade.glasses
  openings = @openings()
  events = @lemonade.tick(@straw.joints, openings)
  for end in End.all {
    @bubbles.blow(events.passed.at(end).bubbled, openings.at(end), @lemonade.glasses)
  }

  @bubbles.rise(@lemonade.glasses)
  if @is_mopping and @ticks % ticks_to_mop_a_drop == 0 {
    @is_mopping = if @day is none { @lemonade.mop() } else { @lemonade.mop_into_bucket() }
  }

  // The glasses still stand where the ends met them.
  prove every index, cup in standing {
    identical(cup.floor, @lemonade.glasses[index].floor)
      and cup.amount == (old @lemonade.glasses)[index].amount
  }

  prove every index, cup in standing {
    @is_dipped_in(:star, index, old @lemonade)
      == (@straw.comes_over_rim(:star, cup) and cup.submerges(openings.star.tip))
  }

  prove every index, cup in standing {
    @is_dipped_in(:heart, index, old @lemonade)
      == (@straw.comes_over_rim(:heart, cup) and cup.submerges(openings.heart.tip))
  }

  events
}

// Her lips can't reach an end that's under lemonade, so that one stays as it was. Where they take
// the place of a thumb, her breath is gentle.
pub fn Kitchen.opening(self, end: End) -> Opening {
  claim identical(result.tip, @straw.tip(end))
  claim match result.glass {
    some(index) =>
      0 <= index < @lemonade.glasses.size and @straw.comes_over_rim(end, @lemonade.glasses[index])
    none => every it in @lemonade.glasses { not @straw.comes_over_rim(end, it) }
  }

  // Nothing but her lips takes the place of a thumb, and they do wherever they can reach.
  claim if @lips_at(end) is some(way) and result.dipped_in(@lemonade.glasses) is none {
    result.cover == :lips(way, if @thumbs.at(end) { Strength.gentle } else { Strength.full })
  } else {
    result.cover == (if @thumbs.at(end) { Cover.thumb } else { Cover.open })
  }

  plain = @straw.opening(end, if @thumbs.at(end) { :thumb } else { :open }, @lemonade.glasses)
  way = @lips_at(end) else return plain
  if plain.dipped_in(@lemonade.glasses) is not none { return plain }
  Opening { ..plain, cover: :lips(way, if @thumbs.at(end) { :gentle } else { :full }) }
}

pub fn Kitchen.openings(self) -> Both<Opening> {
  Both { star: @opening(:star), heart: @opening(:heart) }
}

// What her lips are trying to do to an end.
pub fn Kitchen.lips_at(self, end: End) -> Way? {
  if @breath is some(it) and it.end == end { it.way } else { none }
}

pub fn Kitchen.dipped_in(self, end: End) -> Int? { @opening(end).dipped_in(@lemonade.glasses) }

pub fn Kitchen.is_the_cup(self, index: Int) -> Bool { @day is not none and index == stock.cup }

// Why the Stand's cup can't be picked up, to serve or to tip out.
fn Kitchen.cup_refusal(self) -> Refusal? {
  require @day is not none
  spec cup = @lemonade.glasses[stock.cup]
  claim result
    == (if any end: End { @straw.comes_over_rim(end, cup) } {
      some(Refusal.end_in_cup)
    } else if cup.amount == 0 {
      some(Refusal.empty_cup)
    } else {
      none
    })

  if End.all.any(end => @straw.enters(end, @lemonade.glasses[stock.cup])) { return :end_in_cup }
  if @lemonade.glasses[stock.cup].amount == 0 { :empty_cup } else { none }
}

pub fn Kitchen.serve(edit self) -> Refusal? {
  require @day is not none
  spec drink = (old @lemonade.glasses)[stock.cup].drink()
  claim if old @cup_refusal() is some(reason) { result == reason }
  claim (result is none)
    == (old @cup_refusal() is none and old @day?.order() is some(order) and matches(drink, order))
  claim if result is not none { identical(self, old self) }

  // The customer at the counter gets all that was in the cup, and nothing else, and goes.
  claim if result is none {
    @lemonade.has_emptied_only(stock.cup, old @lemonade)
      and identical(@lemonade.bucket, old @lemonade.bucket)
      and old @day is some(before)
      and before.order() is some(order)
      and @day is some(after)
      and identical(after.visits, before.visits + [Visit { order, drink }])
  }

  if @cup_refusal() is some(reason) { return reason }
  edit today = @day else panic("only the Stand has customers")
  if today.offer(@lemonade.glasses[stock.cup].drink()) is some(reason) { return reason }
  @lemonade.hand_over(stock.cup)
  none
}

pub fn Kitchen.tip_out(edit self) -> Refusal? {
  require @day is not none
  claim result == old @cup_refusal()
  claim if result is none {
    @lemonade.has_emptied_only(stock.cup, old @lemonade)
      and @lemonade.served == old @lemonade.served
  } else {
    identical(self, old self)
  }

  if @cup_refusal() is some(reason) { return reason }
  @lemonade.tip_out(stock.cup)
  none
}

pub fn Kitchen.sell_out(edit self) {
  claim @day?.coins() == old @day?.coins()

  if edit @day is some(today) { today.send_away() }
}

// Returns false, and does nothing, until the day's last customer has gone.
pub fn Kitchen.next_day(edit self) -> Bool {
  claim result == (old @day is some(before) and before.visits.size == 5)
  claim if not result { identical(self, old self) }
  claim if result {
    @lemonade.is_freshly_stocked()
      and old @day is some(before)
      and @day is some(after)
      and after.number == before.number + 1
      and after.coins() == 0
  }

  claim identical(@straw, old @straw) and @thumbs == old @thumbs
  claim glass.stand_alike(@lemonade.glasses, old @lemonade.glasses)

  today = @day else return false
  if not today.is_over() { return false }
  @day = Day(today.number + 1)
  @lemonade.restock()
  @bubbles = Bubbles()
  @is_mopping = false
  true
}

pub fn Kitchen.place_of(self, handle: Handle) -> Point {
  match handle {
    :joint(index) => @straw.joints[index]
    :glass(index) => @lemonade.glasses[index].floor
  }
}

pub fn Kitchen.pull(edit self, handle: Handle, toward: Point) {
  var aim = room.within_reach(toward)
  if End.all.first_where(it => handle == :joint(straw.joint_of(it))) is some(end) {
    aim = @straw.stopped_by_floor(end, @aim_for(handle), aim, @lemonade.glasses)
  }

  @grip = Grip { handle, toward: aim }
}

// Where she's taking a thing, or else where it is.
fn Kitchen.aim_for(self, handle: Handle) -> Point {
  if @grip is some(grip) and grip.handle == handle { grip.toward } else { @place_of(handle) }
}

pub fn Kitchen.let_go(edit self) {
  if edit @grip is some(grip) and grip.ticks_left is none { grip.ticks_left = follow_through }
}

// She lets go of everything, but leaves her thumbs on.
pub fn Kitchen.leave(edit self) {
  @let_go()
  @breath = none
  @turning = none
}

pub fn Kitchen.is_left_alone(self) -> Bool {
  @grip is none and @breath is none and @turning is none and not @straw.is_changing()
}

// The two are the same in all but what she's holding.
pub spec fn Kitchen.is_laid_like(self, other: Kitchen) -> Bool {
  identical(self, Kitchen { ..other, grip: @grip, breath: @breath, turning: @turning })
}

// Nudges add up, even if they come faster than the thing can move. It may be blocked, though, so
// one that turns back starts from where the thing is.
pub fn Kitchen.nudge(edit self, handle: Handle, move: Point) {
  (here, aim) = (@place_of(handle), @aim_for(handle))
  turns_back = (aim - here).dot(move) < 0.0
  @pull(handle, (if turns_back { here } else { aim }) + move)
  @let_go()
}

// The star end goes where the line starts.
pub fn Kitchen.bend_along(edit self, line: [Point]) {
  @grip = none
  @straw.change_to(coils.wound_along(curve.rounded(line)), @lemonade.glasses)
}

// Adds a loop at a joint, or else wherever there's room. Returns false if there's no slack for it.
pub fn Kitchen.add_loop(edit self, joint: Int? = none) -> Bool {
  shape = @straw.shape()
  @refit(coils.with_loop(shape, joint else coils.roomiest_joint(shape)))
}

// Undoes the smallest loop that a joint is in, or else the smallest of all. Returns false if
// there's no such loop.
pub fn Kitchen.remove_loop(edit self, joint: Int? = none) -> Bool {
  shape = @straw.shape()
  found: coils.Stretch? = if joint is some(at) {
    coils.loop_at(shape, at)
  } else {
    coils.loops_in(shape).first()
  }

  cut = found else return false
  @refit(coils.without_loop(shape, cut))
}

fn Kitchen.refit(edit self, take shape: List<Point>) -> Bool {
  @grip = none
  @straw.refit(shape, @lemonade.glasses)
}

fn Kitchen.move_things(edit self) {
  claim identical(@lemonade.tube, old @lemonade.tube)
  claim @thumbs == old @thumbs and @breath == old @breath
  claim @lemonade.glasses.size == old @lemonade.glasses.size
  claim every index, was in old @lemonade.glasses { @lemonade.glasses[index].amount == was.amount }

  claim if old @straw.remembered() is not none and (old @grip is none or @turning is not none) {
    identical(@straw.remembered(), old @straw.remembered())
  }

  if @straw.keep_changing() { return }
  match @turning {
    some(turn) => {
      @grip = none
      @straw.turn(turn.radians_a_second * room.tick_seconds, @lemonade.glasses)
    }
    none => @follow_grip()
  }
}

fn Kitchen.follow_grip(edit self) {
  grip = @grip else {
    @straw.undo_any_snag()
    @straw.seat_ends(@lemonade.glasses)
    if not @straw.is_resting { @straw.bend(@lemonade.glasses, none) }
    return
  }

  match grip.handle {
    :joint(joint) => {
      @straw.stop_springing()
      @straw.bend(@lemonade.glasses, Pull {
        joint,
        toward: grip.toward,
        strength: straw.hand_strength,
      })
    }
    :glass(index) => {
      floor = next_floor(@lemonade.glasses, index, grip.toward)
      if floor != @place_of(grip.handle) and @straw.stands_in(index) { @straw.stop_springing() }
      @lemonade.move_glass(index, floor)
      @straw.bend(@lemonade.glasses, none)
    }
  }

  if grip.ticks_left is some(left) {
    @grip = if left > 0 { Grip { ..grip, ticks_left: left - 1 } } else { none }
  }
}

// The glasses are in order from the left, and can't get past each other.
fn next_floor(glasses: [Glass], index: Int, toward: Point) -> Point {
  left = (glasses.get(index - 1)?.floor.x else (-glass_spacing / 2.0)) + glass_spacing
  right = (glasses.get(index + 1)?.floor.x else (room.width + glass_spacing / 2.0)) - glass_spacing
  goal = point(min(max(toward.x, left), right), toward.y.clamp(highest_floor, lowest_floor))
  glasses[index].floor + curve.limited(goal - glasses[index].floor, glass_speed)
}
