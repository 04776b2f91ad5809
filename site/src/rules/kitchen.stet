// The whole toy: the straw, the lemonade, and what the child's hands and lips are doing. This file
// has the tick and the ends. Her grip and the Stand's buttons are in kitchen/.
import ./bending { Pull }
import ./breath { Breath, Cover, Strength, Way }
import ./bubbles { Bubbles }
import ./coils
import ./curve
import ./day { Day, Refusal, Visit, matches }
import ./glass { Glass }
import ./lemonade { Events, Lemonade, Passage, ends_in }
import ./opening { Opening }
import ./placing
import ./room { Point }
import ./stock
import ./straw { Straw }
import ./tube { Both, End, Tube, are_still, lined_up }

part kitchen/grip, kitchen/stand

pub table Turn | radians_a_second: F64 {
  left         | -1.5
  right        | 1.5
}

pub type Kitchen {
  pub readonly straw: Straw,
  pub readonly lemonade: Lemonade,
  // Only the Stand has a day, and with it a cup and a bucket.
  pub readonly day: Day? = none,
  pub readonly bubbles: Bubbles = Bubbles(),
  pub readonly grip: Grip? = none,
  pub thumbs: Both<Bool> = Both { star: false, heart: false },
  // She has one mouth.
  pub breath: Breath? = none,
  pub turning: Turn? = none,
  pub is_mopping: Bool = false,
  ticks: Int = 0,
}
  claim @day is none or (@lemonade.total == 1500 and @lemonade.glasses.size == stock.cup + 1)
  // What has been served is just what the day's customers took.
  claim match @day {
    some(today) => @lemonade.served == today.drops_served()
    none => @lemonade.served == 0 and @lemonade.bucket.amount == 0
  }
  claim every method { @lemonade.total == old @lemonade.total }
  // Only these move lemonade, so their claims are the whole story.
  claim every pub method except [tick, serve, tip_out, next_day] {
    identical(@lemonade, old @lemonade)
  }
  claim every method except [serve, sell_out, next_day] { identical(@day, old @day) }
  claim every method { (@day is none) == (old @day is none) }
  // Nothing comes back from a customer or the bucket during a day.
  claim every method except [next_day] {
    @lemonade.served >= old @lemonade.served
      and @lemonade.bucket.amount >= old @lemonade.bucket.amount
  }

const ticks_to_mop_a_drop = 2

pub fn Kitchen.new(take straw: Straw, take lemonade: Lemonade) -> Kitchen {
  require lemonade.served == 0 and lemonade.bucket.amount == 0

  Kitchen { straw, lemonade }
}

// This end has come in over a glass's rim, and is under the surface that the glass had `earlier`.
spec fn Kitchen.is_dipped_in(self, end: End, index: Int, earlier: Lemonade) -> Bool {
  @lemonade.glasses.get(index) is some(glass)
    and earlier.glasses.get(index) is some(was)
    and @straw.comes_over_rim(end, glass)
    and Glass { ..glass, amount: was.amount }.submerges(@straw.tip(end))
}

// An end draws only while it's dipped. No drop passes a thumb, or her lips if they can reach.
spec fn Kitchen.allows(self, passed: Passage, end: End, earlier: Lemonade) -> Bool {
  is_dipped = any index in 0..earlier.glasses.size { @is_dipped_in(end, index, earlier) }
  is_uncovered = not @thumbs.at(end) and (is_dipped or @breath?.end != end)
  (not passed.drop_left or is_uncovered)
    and (not passed.drop_entered or (is_uncovered and is_dipped))
}

pub fn Kitchen.tick(edit self) -> Events {
  claim result.kept_the_order(old @lemonade.tube, @lemonade.tube)
  claim result.only_slid(old @lemonade.tube, @lemonade.tube)
  claim @thumbs == old @thumbs and @breath == old @breath
  claim @allows(result.passed.star, :star, old @lemonade)
  claim @allows(result.passed.heart, :heart, old @lemonade)

  // A glass loses lemonade only to an end that's dipped in it, which gets a drop of its color.
  claim @lemonade.glasses.size == old @lemonade.glasses.size
  claim every index, was in old @lemonade.glasses {
    @lemonade.glasses[index].amount >= was.amount or any end: End {
      result.passed.at(end).drop_entered
        and @is_dipped_in(end, index, old @lemonade)
        and ends_in(lined_up(@lemonade.tube.slugs), end, was.tint)
    }
  }

  // Neither turning nor waiting makes a turned straw forget its shape. Only her hand does.
  claim if old @straw.remembered() is not none and (old @grip is none or @turning is not none) {
    identical(@straw.remembered(), old @straw.remembered())
  }

  // As she lets go of a gentle breath, every slug stops.
  claim if old @lemonade.memory.last_gentle_end is some(lips) and @lips_at(lips) is none {
    are_still(@lemonade.tube.slugs)
  }

  // Her breath is gentle only at an end whose Thumb is on, and always if she can reach that end.
  claim if @lemonade.memory.last_gentle_end is some(lips) {
    @thumbs.at(lips) and @lips_at(lips) is not none
  }

  claim every end: End {
    if @thumbs.at(end) and @lips_at(end) is not none {
      @lemonade.memory.last_gentle_end == end
        or any index in 0..old @lemonade.glasses.size { @is_dipped_in(end, index, old @lemonade) }
    }
  }

  // At the Stand, no puddle is mopped into a glass.
  claim if @day is not none { Lemonade.mop never called }

  @ticks += 1
  @move_things()

  spec standing = @lemonade.glasses
  openings = @openings()
  events = @lemonade.tick(@straw.joints, openings)
  for end in End.all {
    @bubbles.blow(events.passed.at(end).bubbled, openings.at(end), @lemonade.glasses)
  }

  @bubbles.rise(@lemonade.glasses)
  @keep_mopping()

  // The glasses still stand where the ends met them.
  prove every index, glass in standing {
    identical(glass.floor, @lemonade.glasses[index].floor)
      and glass.amount == (old @lemonade.glasses)[index].amount
  }

  prove every index, glass in standing {
    @is_dipped_in(:star, index, old @lemonade)
      == (@straw.comes_over_rim(:star, glass) and glass.submerges(openings.star.tip))
  }

  prove every index, glass in standing {
    @is_dipped_in(:heart, index, old @lemonade)
      == (@straw.comes_over_rim(:heart, glass) and glass.submerges(openings.heart.tip))
  }

  events
}

fn Kitchen.move_things(edit self) {
  claim identical(@lemonade.tube, old @lemonade.tube)
  claim @thumbs == old @thumbs and @breath == old @breath
  claim @lemonade.glasses.size == old @lemonade.glasses.size
  claim every index, was in old @lemonade.glasses { @lemonade.glasses[index].amount == was.amount }

  claim if old @straw.remembered() is not none and (old @grip is none or @turning is not none) {
    identical(@straw.remembered(), old @straw.remembered())
  }

  if @straw.keep_changing() { return }
  match @turning {
    some(turn) => {
      @grip = none
      @straw.turn(turn.radians_a_second * room.tick_seconds, @lemonade.glasses)
    }
    none => @follow_grip()
  }
}

fn Kitchen.keep_mopping(edit self) {
  if @is_mopping and @ticks % ticks_to_mop_a_drop == 0 {
    @is_mopping = if @day is none { @lemonade.mop() } else { @lemonade.mop_into_bucket() }
  }
}

// Her lips can't reach an end that's under lemonade, so that one stays as it was. Where they take
// the place of a thumb, her breath is gentle.
pub fn Kitchen.opening(self, end: End) -> Opening {
  claim identical(result.tip, @straw.tip(end))
  claim match result.glass {
    some(index) =>
      0 <= index < @lemonade.glasses.size and @straw.comes_over_rim(end, @lemonade.glasses[index])
    none => every it in @lemonade.glasses { not @straw.comes_over_rim(end, it) }
  }

  // Nothing but her lips takes the place of a thumb, and they do wherever they can reach.
  claim if @lips_at(end) is some(way) and result.dipped_in(@lemonade.glasses) is none {
    result.cover == :lips(way, if @thumbs.at(end) { Strength.gentle } else { Strength.full })
  } else {
    result.cover == (if @thumbs.at(end) { Cover.thumb } else { Cover.open })
  }

  plain = @straw.opening(end, if @thumbs.at(end) { :thumb } else { :open }, @lemonade.glasses)
  way = @lips_at(end) else return plain
  if plain.dipped_in(@lemonade.glasses) is not none { return plain }
  Opening { ..plain, cover: :lips(way, if @thumbs.at(end) { :gentle } else { :full }) }
}

pub fn Kitchen.openings(self) -> Both<Opening> {
  Both { star: @opening(:star), heart: @opening(:heart) }
}

// What her lips are trying to do to an end.
pub fn Kitchen.lips_at(self, end: End) -> Way? {
  if @breath is some(it) and it.end == end { it.way } else { none }
}

pub fn Kitchen.dipped_in(self, end: End) -> Int? { @opening(end).dipped_in(@lemonade.glasses) }

// She lets go of everything, but leaves her thumbs on.
pub fn Kitchen.leave(edit self) {
  @let_go()
  @breath = none
  @turning = none
}

pub fn Kitchen.is_left_alone(self) -> Bool {
  @grip is none and @breath is none and @turning is none and not @straw.is_changing()
}

// The two are the same in all but what she's holding.
pub spec fn Kitchen.is_laid_like(self, other: Kitchen) -> Bool {
  identical(self, Kitchen { ..other, grip: @grip, breath: @breath, turning: @turning })
}
