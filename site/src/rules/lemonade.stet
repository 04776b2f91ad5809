// All the lemonade that there is. Only this module can move a drop from one place to another. This
// file has the counting and the tick, and the module's other parts are in lemonade/.
import ./air
import ./flow
import ./gentleness
import ./glass { Glass, stand_alike }
import ./opening { Opening }
import ./room { Point }
import ./sliding { has_only_slid }
import ./spills { Drop, Puddle, in_glasses, in_puddles }
import ./stock
import ./tint { Drink, Tint }
import ./tube { Both, End, Tube, are_apart, are_still, lined_up, middle, places, trimmed }

part lemonade/ends, lemonade/mopping, lemonade/stand

pub type Lemonade {
  pub readonly tube: Tube,
  pub readonly glasses: List<Glass>,
  pub readonly falling: List<Drop> = [],
  pub readonly puddles: List<Puddle> = [],
  // These are out of the straw's reach, and only the Stand has them.
  pub readonly served: Int = 0,
  pub readonly bucket: Drink = Drink {},
  pub readonly total: Int,
  pub readonly memory: gentleness.Memory = gentleness.Memory {},
}
  // Every drop is somewhere.
  claim @total
    == @tube.amount()
      + in_glasses(@glasses)
      + @falling.size
      + in_puddles(@puddles)
      + @served
      + @bucket.amount
  claim @served >= 0 and @bucket.amount >= 0
  // Slugs that touch have always merged.
  claim are_apart(@tube.slugs)
  claim every method { @total == old @total }
  claim every method except [move_glass] { stand_alike(@glasses, old @glasses) }

pub fn Lemonade.new(take tube: Tube, take glasses: List<Glass>) -> Lemonade {
  _ = tube.merge_touching()
  total = tube.slugs.sum(slug => slug.drops.size) + glasses.sum(it => Int(it.amount))
  Lemonade { tube, glasses, total }
}

// How many drops there are in each kind of place.
pub data Tally {
  glasses: Int,
  straw: Int,
  falling: Int,
  puddles: Int,
  served: Int = 0,
  bucket: Int = 0,
}

pub fn Lemonade.tally(self) -> Tally {
  claim result.glasses
      + result.straw
      + result.falling
      + result.puddles
      + result.served
      + result.bucket
    == @total

  Tally {
    glasses: @glasses.sum(it => Int(it.amount)),
    straw: @tube.slugs.sum(slug => slug.drops.size),
    falling: @falling.size,
    puddles: @puddles.sum(it => it.amount),
    served: @served,
    bucket: @bucket.amount,
  }
}

pub fn Lemonade.move_glass(edit self, index: Int, floor: Point) {
  was = copy @glasses[index]
  @glasses[index].floor = floor
  for edit drop in @falling { drop.give_way(was, @glasses[index]) }
}

// What went through one end during a tick. `bubbled` is the air that left it under a surface, in
// drops.
pub data Passage { drop_left: Bool, drop_entered: Bool, bubbled: F64 }

// What happened during a tick.
pub data Events { merges: Int, passed: Both<Passage> }

spec fn is_open_under_a_surface(opening: Opening, glasses: [Glass]) -> Bool {
  opening.cover == :open
    and any index, it in glasses { opening.glass == index and it.submerges(opening.tip) }
}

// Of the straw's drops before a tick, those that stayed in it.
spec fn Events.without_leavers<T: Exact>(self, line: [T]) -> [T] {
  middle(line, Both { star: @passed.star.drop_left, heart: @passed.heart.drop_left })
}

// Of the straw's drops after a tick, those that were already in it.
spec fn Events.without_newcomers<T: Exact>(self, line: [T]) -> [T] {
  middle(line, Both { star: @passed.star.drop_entered, heart: @passed.heart.drop_entered })
}

// Drops come and go only at the ends. The rest keep their order, and no color crosses a pocket.
pub spec fn Events.kept_the_order(self, before: Tube, after: Tube) -> Bool {
  identical(@without_newcomers(lined_up(after.slugs)), @without_leavers(flow.blended(before.slugs)))
}

// No slug splits, and slugs merge only by sliding until they touch.
pub spec fn Events.only_slid(self, before: Tube, after: Tube) -> Bool {
  has_only_slid(@without_leavers(places(before.slugs)), @without_newcomers(places(after.slugs)))
}

// No drop passes a thumb or her lips, and an end draws only while it's under a surface.
pub spec fn Passage.is_allowed(self, opening: Opening, glasses: [Glass]) -> Bool {
  (not @drop_left or opening.cover == :open)
    and (not @drop_entered or is_open_under_a_surface(opening, glasses))
}

// How many drops this end took from one glass.
pub spec fn Passage.taken_from(self, index: Int, opening: Opening) -> Int {
  if @drop_entered and opening.glass == index { 1 } else { 0 }
}

// The drop that's nearest one end has this color.
pub spec fn ends_in(line: [Tint], end: End, color: Tint) -> Bool {
  line.size > 0 and identical(line[if end == :star { 0 } else { line.size - 1 }], color)
}

pub fn Lemonade.tick(edit self, joints: [Point], openings: Both<Opening>) -> Events {
  claim result.kept_the_order(old @tube, @tube)
  claim result.only_slid(old @tube, @tube)
  claim result.passed.star.is_allowed(openings.star, old @glasses)
  claim result.passed.heart.is_allowed(openings.heart, old @glasses)

  // A glass loses only the drops that an end takes from it, and they arrive in its color.
  claim @glasses.size == old @glasses.size
  claim every index, was in old @glasses {
    was.amount - @glasses[index].amount
      <= result.passed.star.taken_from(index, openings.star)
        + result.passed.heart.taken_from(index, openings.heart)
  }

  claim every end: End {
    every index, was in old @glasses {
      result.passed.at(end).taken_from(index, openings.at(end)) == 0
        or ends_in(lined_up(@tube.slugs), end, was.tint)
    }
  }

  // A gentle breath is remembered for a tick, and leaves no slug with any speed once it ends.
  claim match @memory.last_gentle_end {
    some(lips) => openings.at(lips).cover.is_gentle_breath()
    none => every end: End { not openings.at(end).cover.is_gentle_breath() }
  }

  claim if old @memory.last_gentle_end is some(lips)
      and openings.at(lips).cover is not :lips(_, _) {
    are_still(@tube.slugs)
  }

  // Each end goes by its own opening, so a dipped end can't fill the straw from the other one.
  claim before Lemonade.exchange(_, end, opening) { identical(opening, openings.at(end)) }

  has_let_go = @memory.has_let_go(openings)
  @memory.note(openings)

  flow.blend(edit @tube)
  star = @exchange(:star, openings.star)

  // Both ends may be in one glass, from which the star has just drawn.
  prove every index, now in @glasses {
    if now.submerges(openings.heart.tip) { (old @glasses)[index].submerges(openings.heart.tip) }
  } by {
    glass.was_submerged_before((old @glasses)[index], now, openings.heart.tip)
  }

  heart = @exchange(:heart, openings.heart)
  spec drawn = lined_up(@tube.slugs)
  spec unmoved = places(@tube.slugs)
  spec entered = Both { star: star.drop_entered, heart: heart.drop_entered }
  prove middle(unmoved, entered)
    == middle(places(old @tube.slugs), Both { star: star.drop_left, heart: heart.drop_left })
  flow.push_slugs(edit @tube, joints, openings, @glasses, has_let_go)
  proof sliding.the_middle_slides(unmoved, places(@tube.slugs), entered)
  merges = @tube.merge_touching()
  if not @memory.is_poised { air.fizz(edit @tube) }
  @rain()
  prove identical(lined_up(@tube.slugs), drawn)
  Events { merges, passed: Both { star, heart } }
}

// Moves the falling drops on by a tick.
fn Lemonade.rain(edit self) {
  claim identical(@tube, old @tube)
  claim @glasses.size == old @glasses.size
  claim every index, was in old @glasses { @glasses[index].amount >= was.amount }

  @falling = spills.rain(@falling, edit @glasses, edit @puddles)
}
