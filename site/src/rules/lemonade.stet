// All the lemonade that there is. Only this file can move a drop from one place to another.
import ./flow
import ./glass { Glass }
import ./opening { Opening }
import ./room { Point }
import ./spills { Drop, Puddle, in_glasses, in_puddles }
import ./tint { Tint }
import ./tube { Both, End, Tube, are_apart, lined_up }

pub type Lemonade {
  pub readonly tube: Tube,
  pub readonly glasses: List<Glass>,
  pub readonly falling: List<Drop> = [],
  pub readonly puddles: List<Puddle> = [],
  pub readonly total: Int,
}
  // Every drop is somewhere.
  claim @total == @tube.amount() + in_glasses(@glasses) + @falling.size + in_puddles(@puddles)
  // Slugs that touch have always merged.
  claim are_apart(@tube.slugs)
  claim every method { @total == old @total }

pub fn Lemonade.new(take tube: Tube, take glasses: List<Glass>) -> Lemonade {
  _ = tube.merge_touching()
  total = tube.slugs.sum(slug => slug.drops.size) + glasses.sum(it => Int(it.amount))
  Lemonade { tube, glasses, total }
}

// How many drops there are in each kind of place.
pub data Tally { glasses: Int, straw: Int, falling: Int, puddles: Int }

pub fn Lemonade.tally(self) -> Tally {
  claim result.glasses + result.straw + result.falling + result.puddles == @total

  Tally {
    glasses: @glasses.sum(it => Int(it.amount)),
    straw: @tube.slugs.sum(slug => slug.drops.size),
    falling: @falling.size,
    puddles: @puddles.sum(it => it.amount),
  }
}

pub fn Lemonade.move_glass(edit self, index: Int, floor: Point) { @glasses[index].floor = floor }

// What happened during a tick. `bubbled` is the air that left each end under a surface, in drops.
pub data Events { merges: Int = 0, bubbled: Both<F64> = Both { star: 0.0, heart: 0.0 } }

spec fn is_open_under_a_surface(opening: Opening, glasses: [Glass]) -> Bool {
  opening.cover == :open
    and any index, it in glasses { opening.glass == index and it.submerges(opening.tip) }
}

spec fn with_added<T>(line: [T], end: End, item: T) -> [T] {
  if end == :star { [item] + line } else { line + [item] }
}

pub fn Lemonade.tick(edit self, joints: [Point], openings: Both<Opening>) -> Events {
  claim if @tube.amount() > old @tube.amount() {
    is_open_under_a_surface(openings.star, old @glasses)
      or is_open_under_a_surface(openings.heart, old @glasses)
  }

  // Each end goes by its own opening, so a dipped end can't fill the straw from the other one.
  claim before Lemonade.exchange(_, end, opening) { identical(opening, openings.at(end)) }

  bubbled = Both { star: @exchange(:star, openings.star), heart: @exchange(:heart, openings.heart) }
  flow.push_slugs(edit @tube, joints, openings)
  merges = @tube.merge_touching()
  flow.fizz(edit @tube)
  flow.blend(edit @tube)
  @rain()
  Events { merges, bubbled }
}

// Lets lemonade and air through one end, and returns how much air bubbled out.
fn Lemonade.exchange(edit self, end: End, opening: Opening) -> F64 {
  claim if not is_open_under_a_surface(opening, old @glasses) {
    @tube.amount() <= old @tube.amount() and identical(@glasses, old @glasses)
  }

  claim if opening.cover != :open { @tube.amount() == old @tube.amount() }

  @let_out(end, opening)
  bubbled = flow.vent(edit @tube, end, opening, @glasses)
  if bubbled == 0.0 {
    @draw_in(end, opening)

    // A drop that came in has a new pocket behind it, which takes the pressure outside.
    _ = flow.vent(edit @tube, end, opening, @glasses)
  }

  bubbled
}

// Draws a drop in at one end, if the rules allow it and there's room.
fn Lemonade.draw_in(edit self, end: End, opening: Opening) {
  spec draws = is_open_under_a_surface(opening, old @glasses) and old @tube.gap_at(end) >= 0
  claim if draws { @tube.amount() == old @tube.amount() + 1 } else { identical(self, old self) }

  // The drop comes out of the glass that the end is in, and has that glass's color.
  claim @glasses.size == old @glasses.size
  claim every index, was in old @glasses {
    if draws and opening.glass == index {
      @glasses[index].amount == was.amount - 1
        and identical(Glass { ..@glasses[index], amount: was.amount }, was)
        and identical(lined_up(@tube.slugs), with_added(lined_up(old @tube.slugs), end, was.tint))
    } else {
      identical(@glasses[index], was)
    }
  }

  if opening.cover != :open or @tube.gap_at(end) < 0 { return }
  source = opening.dipped_in(@glasses) else return
  @tube.take_in(end, @glasses[source].tint)
  _ = @tube.merge_touching()
  @glasses[source].amount -= 1
}

// Lets go of the drop that has slid out of one end, if there is one. If that end is under a
// surface, the drop lands at once.
fn Lemonade.let_out(edit self, end: End, opening: Opening) {
  claim @tube.amount() <= old @tube.amount() and identical(@glasses, old @glasses)
  claim if opening.cover != :open { identical(self, old self) }

  // The drop that leaves the straw falls from the tip, in its own color.
  claim if @tube.amount() < old @tube.amount() {
    @falling.last() is some(drop)
      and identical(drop.place, opening.tip)
      and identical(with_added(lined_up(@tube.slugs), end, drop.tint), lined_up(old @tube.slugs))
  }

  if opening.cover != :open { return }
  speed = @tube.outflow_at(end) * tube.pixels_a_drop
  tint = @tube.let_out(end) else return
  @falling.push(Drop { place: opening.tip, velocity: opening.outward * speed, tint })
}

// Moves the falling drops on by a tick.
fn Lemonade.rain(edit self) {
  claim identical(@tube, old @tube)

  @falling = spills.rain(@falling, edit @glasses, edit @puddles)
}

spec fn has_room_and_matches(cup: Glass, drop: Tint) -> Bool {
  0 < cup.amount < glass.capacity and cup.tint.hue() == drop.hue()
}

// A glass of the drop's own color comes first, then an empty one, and then any that has room.
spec fn is_a_best_home(cup: Glass, drop: Tint, among: [Glass]) -> Bool {
  if any it in among { has_room_and_matches(it, drop) } {
    has_room_and_matches(cup, drop)
  } else if any it in among { it.amount == 0 } {
    cup.amount == 0
  } else {
    cup.amount < glass.capacity
  }
}

// Moves one drop from a puddle to the glass that suits it. Returns false if the table is dry or
// every glass is full.
pub fn Lemonade.mop(edit self) -> Bool {
  claim identical(@tube, old @tube)
  claim in_puddles(@puddles) == in_puddles(old @puddles) - (if result { 1 } else { 0 })
  claim result == (old @puddles.size > 0 and any it in old @glasses { it.amount < glass.capacity })
  claim if not result { identical(self, old self) }
  claim @glasses.size == old @glasses.size
  claim every i, was in old @glasses {
    identical(@glasses[i], was)
      or (result
        and @glasses[i].amount == was.amount + 1
        and is_a_best_home(was, (old @puddles)[0].tint, old @glasses))
  }

  spilled = @puddles.first()?.tint else return false
  index = @glasses.find_min_by(it => it.mismatch(spilled)) else return false
  if not @glasses[index].add(spilled) { return false }
  spills.soak_up(edit @puddles)
  true
}
