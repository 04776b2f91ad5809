// All the lemonade that there is. Only this file can move a drop from one place to another.
import ./air
import ./flow
import ./gentleness
import ./glass { Glass, stand_alike }
import ./opening { Opening }
import ./room { Point }
import ./sliding { has_only_slid }
import ./spills { Drop, Puddle, in_glasses, in_puddles }
import ./stock
import ./tint { Drink, Tint }
import ./tube { Both, End, Tube, are_apart, are_still, lined_up, middle, places, trimmed }

pub type Lemonade {
  pub readonly tube: Tube,
  pub readonly glasses: List<Glass>,
  pub readonly falling: List<Drop> = [],
  pub readonly puddles: List<Puddle> = [],
  // These are out of the straw's reach, and only the Stand has them.
  pub readonly served: Int = 0,
  pub readonly bucket: Drink = Drink {},
  pub readonly total: Int,
  pub readonly memory: gentleness.Memory = gentleness.Memory {},
}
  // Every drop is somewhere.
  claim @total
    == @tube.amount()
      + in_glasses(@glasses)
      + @falling.size
      + in_puddles(@puddles)
      + @served
      + @bucket.amount
  claim @served >= 0 and @bucket.amount >= 0
  // Slugs that touch have always merged.
  claim are_apart(@tube.slugs)
  claim every method { @total == old @total }
  claim every method except [move_glass] { stand_alike(@glasses, old @glasses) }

pub fn Lemonade.new(take tube: Tube, take glasses: List<Glass>) -> Lemonade {
  _ = tube.merge_touching()
  total = tube.slugs.sum(slug => slug.drops.size) + glasses.sum(it => Int(it.amount))
  Lemonade { tube, glasses, total }
}

// How many drops there are in each kind of place.
pub data Tally {
  glasses: Int,
  straw: Int,
  falling: Int,
  puddles: Int,
  served: Int = 0,
  bucket: Int = 0,
}

pub fn Lemonade.tally(self) -> Tally {
  claim result.glasses
      + result.straw
      + result.falling
      + result.puddles
      + result.served
      + result.bucket
    == @total

  Tally {
    glasses: @glasses.sum(it => Int(it.amount)),
    straw: @tube.slugs.sum(slug => slug.drops.size),
    falling: @falling.size,
    puddles: @puddles.sum(it => it.amount),
    served: @served,
    bucket: @bucket.amount,
  }
}

pub fn Lemonade.move_glass(edit self, index: Int, floor: Point) {
  was = copy @glasses[index]
  @glasses[index].floor = floor
  for edit drop in @falling { drop.give_way(was, @glasses[index]) }
}

// What went through one end during a tick. `bubbled` is the air that left it under a surface, in
// drops.
pub data Passage { drop_left: Bool, drop_entered: Bool, bubbled: F64 }

// What happened during a tick.
pub data Events { merges: Int, passed: Both<Passage> }

spec fn is_open_under_a_surface(opening: Opening, glasses: [Glass]) -> Bool {
  opening.cover == :open
    and any index, it in glasses { opening.glass == index and it.submerges(opening.tip) }
}

spec fn is_no_deeper(now: Glass, was: Glass) -> Bool {
  identical(now.floor, was.floor)
    and identical(now.tint, was.tint)
    and was.amount - 1 <= now.amount <= was.amount
}

spec fn with_added(line: [Tint], end: End, item: Tint) -> [Tint] {
  if end == :star { [item] + line } else { line + [item] }
}

// Of the straw's drops before a tick, those that stayed in it.
spec fn Events.without_leavers<T: Exact>(self, line: [T]) -> [T] {
  middle(line, Both { star: @passed.star.drop_left, heart: @passed.heart.drop_left })
}

// Of the straw's drops after a tick, those that were already in it.
spec fn Events.without_newcomers<T: Exact>(self, line: [T]) -> [T] {
  middle(line, Both { star: @passed.star.drop_entered, heart: @passed.heart.drop_entered })
}

// Drops come and go only at the ends. The rest keep their order, and no color crosses a pocket.
pub spec fn Events.kept_the_order(self, before: Tube, after: Tube) -> Bool {
  identical(@without_newcomers(lined_up(after.slugs)), @without_leavers(flow.blended(before.slugs)))
}

// No slug splits, and slugs merge only by sliding until they touch.
pub spec fn Events.only_slid(self, before: Tube, after: Tube) -> Bool {
  has_only_slid(@without_leavers(places(before.slugs)), @without_newcomers(places(after.slugs)))
}

// No drop passes a thumb or her lips, and an end draws only while it's under a surface.
pub spec fn Passage.is_allowed(self, opening: Opening, glasses: [Glass]) -> Bool {
  (not @drop_left or opening.cover == :open)
    and (not @drop_entered or is_open_under_a_surface(opening, glasses))
}

// How many drops this end took from one glass.
pub spec fn Passage.taken_from(self, index: Int, opening: Opening) -> Int {
  if @drop_entered and opening.glass == index { 1 } else { 0 }
}

// The drop that's nearest one end has this color.
pub spec fn ends_in(line: [Tint], end: End, color: Tint) -> Bool {
  line.size > 0 and identical(line[if end == :star { 0 } else { line.size - 1 }], color)
}

pub fn Lemonade.tick(edit self, joints: [Point], openings: Both<Opening>) -> Events {
  claim result.kept_the_order(old @tube, @tube)
  claim result.only_slid(old @tube, @tube)
  claim result.passed.star.is_allowed(openings.star, old @glasses)
  claim result.passed.heart.is_allowed(openings.heart, old @glasses)
  claim if @tube.amount() > old @tube.amount() {
    is_open_under_a_surface(openings.star, old @glasses)
      or is_open_under_a_surface(openings.heart, old @glasses)
  }

  // A glass loses only the drops that an end takes from it, and they arrive in its color.
  claim @glasses.size == old @glasses.size
  claim every index, was in old @glasses {
    was.amount - @glasses[index].amount
      <= result.passed.star.taken_from(index, openings.star)
        + result.passed.heart.taken_from(index, openings.heart)
  }

  claim every end: End {
    every index, was in old @glasses {
      result.passed.at(end).taken_from(index, openings.at(end)) == 0
        or ends_in(lined_up(@tube.slugs), end, was.tint)
    }
  }

  // A gentle breath is remembered for a tick, and leaves no slug with any speed once it ends.
  claim match @memory.last_gentle_end {
    some(lips) => openings.at(lips).cover.is_gentle_breath()
    none => every end: End { not openings.at(end).cover.is_gentle_breath() }
  }

  claim if old @memory.last_gentle_end is some(lips)
      and openings.at(lips).cover is not :lips(_, _) {
    are_still(@tube.slugs)
  }

  // Each end goes by its own opening, so a dipped end can't fill the straw from the other one.
  claim before Lemonade.exchange(_, end, opening) { identical(opening, openings.at(end)) }

  has_let_go = @memory.has_let_go(openings)
  @memory.note(openings)

  flow.blend(edit @tube)
  star = @exchange(:star, openings.star)

  // Both ends may be in one glass, from which the star has just drawn.
  prove every index, now in @glasses {
    if now.submerges(openings.heart.tip) { (old @glasses)[index].submerges(openings.heart.tip) }
  } by {
    glass.was_submerged_before((old @glasses)[index], now, openings.heart.tip)
  }

  heart = @exchange(:heart, openings.heart)
  spec drawn = lined_up(@tube.slugs)
  spec unmoved = places(@tube.slugs)
  spec entered = Both { star: star.drop_entered, heart: heart.drop_entered }
  prove middle(unmoved, entered)
    == middle(places(old @tube.slugs), Both { star: star.drop_left, heart: heart.drop_left })
  flow.push_slugs(edit @tube, joints, openings, @glasses, has_let_go)
  proof sliding.the_middle_slides(unmoved, places(@tube.slugs), entered)
  merges = @tube.merge_touching()
  if not @memory.is_poised { air.fizz(edit @tube) }
  @rain()
  prove identical(lined_up(@tube.slugs), drawn)
  Events { merges, passed: Both { star, heart } }
}

// Lets lemonade and air through one end.
fn Lemonade.exchange(edit self, end: End, opening: Opening) -> Passage {
  claim if not is_open_under_a_surface(opening, old @glasses) {
    @tube.amount() <= old @tube.amount() and identical(@glasses, old @glasses)
  }

  claim if opening.cover != :open { @tube.amount() == old @tube.amount() }
  claim if result.drop_left { opening.cover == :open and old @tube.gap_at(end) < 0 }
  claim if result.drop_entered and @tube.gap_at(end.other()) < 0 { lined_up(@tube.slugs).size > 1 }
  claim if result.drop_entered { is_open_under_a_surface(opening, old @glasses) }
  claim identical(
    trimmed(lined_up(@tube.slugs), end, result.drop_entered),
    trimmed(lined_up(old @tube.slugs), end, result.drop_left),
  )
  claim trimmed(places(@tube.slugs), end, result.drop_entered)
    == trimmed(places(old @tube.slugs), end, result.drop_left)

  claim @glasses.size == old @glasses.size
  claim every index, was in old @glasses { is_no_deeper(@glasses[index], was) }
  claim every index, was in old @glasses {
    taken = result.taken_from(index, opening)
    @glasses[index].amount == was.amount - taken
      and (taken == 0 or ends_in(lined_up(@tube.slugs), end, was.tint))
  }

  if opening.cover is :lips(way, :full) { flow.breathe_fully(edit @tube, end, way) }
  if opening.cover != :open {
    return Passage { drop_left: false, drop_entered: false, bubbled: 0.0 }
  }

  drop_left = @let_out(end, opening)
  bubbled = air.vent(edit @tube, end, opening.depth(@glasses))
  if bubbled != 0.0 { return Passage { drop_left, drop_entered: false, bubbled } }
  drop_entered = @draw_in(end, opening)

  // A drop that came in has a new pocket behind it, which takes the pressure outside.
  _ = air.vent(edit @tube, end, opening.depth(@glasses))
  Passage { drop_left, drop_entered, bubbled }
}

// Draws a drop in at one end, if the rules allow it and there's room. Returns whether it did.
fn Lemonade.draw_in(edit self, end: End, opening: Opening) -> Bool {
  claim result == (is_open_under_a_surface(opening, old @glasses) and old @tube.gap_at(end) >= 0)
  claim if result { @tube.amount() == old @tube.amount() + 1 } else { identical(self, old self) }

  // The drop comes out of the glass that the end is in, and has that glass's color.
  claim @glasses.size == old @glasses.size
  claim every index, was in old @glasses {
    if result and opening.glass == index {
      @glasses[index].amount == was.amount - 1
        and identical(Glass { ..@glasses[index], amount: was.amount }, was)
        and identical(lined_up(@tube.slugs), with_added(lined_up(old @tube.slugs), end, was.tint))
    } else {
      identical(@glasses[index], was)
    }
  }

  if opening.cover != :open or @tube.gap_at(end) < 0 { return false }
  source = opening.dipped_in(@glasses) else return false
  @tube.take_in(end, @glasses[source].tint)
  _ = @tube.merge_touching()
  @glasses[source].amount -= 1
  true
}

// Lets go of the drop that has slid out of one end, and returns whether there was one. If that end
// is under a surface, the drop lands at once.
fn Lemonade.let_out(edit self, end: End, opening: Opening) -> Bool {
  claim result == (opening.cover == :open and old @tube.gap_at(end) < -tube.drop_length)
  claim @tube.amount() <= old @tube.amount() and identical(@glasses, old @glasses)
  claim if not result { identical(self, old self) }

  // The drop that leaves the straw falls from the tip, in its own color.
  claim if result {
    @falling.last() is some(drop)
      and identical(drop.place, opening.tip)
      and identical(with_added(lined_up(@tube.slugs), end, drop.tint), lined_up(old @tube.slugs))
  }

  // It falls in front of any glass that's round the tip, unless the end came in over a rim.
  claim if result and @falling.last() is some(drop) {
    drop.is_in_front == (opening.glass is none and any it in @glasses { it.surrounds(opening.tip) })
  }

  if opening.cover != :open { return false }
  speed = @tube.outflow_at(end) * tube.pixels_a_drop
  tint = @tube.let_out(end) else return false
  is_in_front = opening.is_passing_in_front(@glasses)
  @falling.push(Drop { place: opening.tip, velocity: opening.outward * speed, tint, is_in_front })
  true
}

// Moves the falling drops on by a tick.
fn Lemonade.rain(edit self) {
  claim identical(@tube, old @tube)
  claim @glasses.size == old @glasses.size
  claim every index, was in old @glasses { @glasses[index].amount >= was.amount }

  @falling = spills.rain(@falling, edit @glasses, edit @puddles)
}

spec fn has_room_and_matches(cup: Glass, drop: Tint) -> Bool {
  0 < cup.amount < glass.capacity and cup.tint.hue() == drop.hue()
}

// A glass of the drop's own color comes first, then an empty one, and then any that has room.
spec fn is_a_best_home(cup: Glass, drop: Tint, among: [Glass]) -> Bool {
  if any it in among { has_room_and_matches(it, drop) } {
    has_room_and_matches(cup, drop)
  } else if any it in among { it.amount == 0 } {
    cup.amount == 0
  } else {
    cup.amount < glass.capacity
  }
}

// Moves one drop from a puddle to the glass that suits it. Returns false if the table is dry or
// every glass is full.
pub fn Lemonade.mop(edit self) -> Bool {
  claim identical(@tube, old @tube)
  claim in_puddles(@puddles) == in_puddles(old @puddles) - (if result { 1 } else { 0 })
  claim result == (old @puddles.size > 0 and any it in old @glasses { it.amount < glass.capacity })
  claim if not result { identical(self, old self) }
  claim @glasses.size == old @glasses.size
  claim every i, was in old @glasses {
    identical(@glasses[i], was)
      or (result
        and @glasses[i].amount == was.amount + 1
        and is_a_best_home(was, (old @puddles)[0].tint, old @glasses))
  }

  spilled = @puddles.first()?.tint else return false
  index = @glasses.find_min_by(it => it.mismatch(spilled)) else return false
  if not @glasses[index].add(spilled) { return false }
  spills.soak_up(edit @puddles)
  true
}

// Moves one drop from a puddle to the bucket. Returns false if the table is dry.
pub fn Lemonade.mop_into_bucket(edit self) -> Bool {
  claim result == (old @puddles.size > 0)
  claim identical(self, Lemonade { ..old self, puddles: @puddles, bucket: @bucket })
  claim @bucket.amount == old @bucket.amount + (if result { 1 } else { 0 })

  spilled = @puddles.first()?.tint else return false
  @bucket.add(Drink { amount: 1, tint: spilled })
  spills.soak_up(edit @puddles)
  true
}

// One glass is now empty, and the others, the straw, the air and the table have what they had.
pub spec fn Lemonade.has_emptied_only(self, index: Int, before: Lemonade) -> Bool {
  identical(@tube, before.tube)
    and identical(@falling, before.falling)
    and identical(@puddles, before.puddles)
    and @glasses.size == before.glasses.size
    and every i, was in before.glasses {
      identical(@glasses[i], if i == index { Glass { ..was, amount: 0 } } else { was })
    }
}

pub fn Lemonade.tip_out(edit self, index: Int) {
  claim @has_emptied_only(index, old self) and @served == old @served

  @bucket.add(@glasses[index].drink())
  @glasses[index].amount = 0
}

pub fn Lemonade.hand_over(edit self, index: Int) {
  claim @has_emptied_only(index, old self) and identical(@bucket, old @bucket)

  @served += @glasses[index].amount
  @glasses[index].amount = 0
}

// The three glasses are full of their own colors, and there isn't a drop anywhere else.
pub spec fn Lemonade.is_freshly_stocked(self) -> Bool {
  @glasses.size == 4
    and (every index, color in [tint.pink, tint.yellow, tint.blue] {
      @glasses[index].amount == 500 and identical(@glasses[index].tint, color)
    })
    and @glasses[stock.cup].amount == 0
    and @tube.amount() == 0
    and @falling.is_empty()
    and @puddles.is_empty()
    and @served == 0
    and @bucket.amount == 0
}

// Clears away the Stand's lemonade, and puts out as much again.
pub fn Lemonade.restock(edit self) {
  require @total == 1500 and @glasses.size == stock.cup + 1
  claim @is_freshly_stocked()

  self = Lemonade {
    tube: Tube(),
    glasses: stock.glasses_at(@glasses.map(it => it.floor)),
    total: @total,
  }
}
