// Drops come into the straw and leave it, one at a time, at its ends.
part of lemonade

spec fn is_no_deeper(now: Glass, was: Glass) -> Bool {
  identical(now.floor, was.floor)
    and identical(now.tint, was.tint)
    and was.amount - 1 <= now.amount <= was.amount
}

spec fn with_added(line: [Tint], end: End, item: Tint) -> [Tint] {
  if end == :star { [item] + line } else { line + [item] }
}

// Lets lemonade and air through one end.
fn Lemonade.exchange(edit self, end: End, opening: Opening) -> Passage {
  claim if not is_open_under_a_surface(opening, old @glasses) {
    @tube.amount() <= old @tube.amount() and identical(@glasses, old @glasses)
  }

  claim if opening.cover != :open { @tube.amount() == old @tube.amount() }
  claim if result.drop_left { opening.cover == :open and old @tube.gap_at(end) < 0 }
  claim if result.drop_entered and @tube.gap_at(end.other()) < 0 { lined_up(@tube.slugs).size > 1 }
  claim if result.drop_entered { is_open_under_a_surface(opening, old @glasses) }
  claim identical(
    trimmed(lined_up(@tube.slugs), end, result.drop_entered),
    trimmed(lined_up(old @tube.slugs), end, result.drop_left),
  )
  claim trimmed(places(@tube.slugs), end, result.drop_entered)
    == trimmed(places(old @tube.slugs), end, result.drop_left)

  claim @glasses.size == old @glasses.size
  claim every index, was in old @glasses { is_no_deeper(@glasses[index], was) }
  claim every index, was in old @glasses {
    taken = result.taken_from(index, opening)
    @glasses[index].amount == was.amount - taken
      and (taken == 0 or ends_in(lined_up(@tube.slugs), end, was.tint))
  }

  if opening.cover is :lips(way, :full) { flow.breathe_fully(edit @tube, end, way) }
  if opening.cover != :open {
    return Passage { drop_left: false, drop_entered: false, bubbled: 0.0 }
  }

  drop_left = @let_out(end, opening)
  bubbled = air.vent(edit @tube, end, opening.depth(@glasses))
  if bubbled != 0.0 { return Passage { drop_left, drop_entered: false, bubbled } }
  drop_entered = @draw_in(end, opening)

  // A drop that came in has a new pocket behind it, which takes the pressure outside.
  _ = air.vent(edit @tube, end, opening.depth(@glasses))
  Passage { drop_left, drop_entered, bubbled }
}

// Draws a drop in at one end, if the rules allow it and there's room. Returns whether it did.
fn Lemonade.draw_in(edit self, end: End, opening: Opening) -> Bool {
  claim result == (is_open_under_a_surface(opening, old @glasses) and old @tube.gap_at(end) >= 0)
  claim if result { @tube.amount() == old @tube.amount() + 1 } else { identical(self, old self) }

  // The drop comes out of the glass that the end is in, and has that glass's color.
  claim @glasses.size == old @glasses.size
  claim every index, was in old @glasses {
    if result and opening.glass == index {
      @glasses[index].amount == was.amount - 1
        and identical(Glass { ..@glasses[index], amount: was.amount }, was)
        and identical(lined_up(@tube.slugs), with_added(lined_up(old @tube.slugs), end, was.tint))
    } else {
      identical(@glasses[index], was)
    }
  }

  if opening.cover != :open or @tube.gap_at(end) < 0 { return false }
  source = opening.dipped_in(@glasses) else return false
  @tube.take_in(end, @glasses[source].tint)
  _ = @tube.merge_touching()
  @glasses[source].amount -= 1
  true
}

// Lets go of the drop that has slid out of one end, and returns whether there was one. If that end
// is under a surface, the drop lands at once.
fn Lemonade.let_out(edit self, end: End, opening: Opening) -> Bool {
  claim result == (opening.cover == :open and old @tube.gap_at(end) < -tube.drop_length)
  claim @tube.amount() <= old @tube.amount() and identical(@glasses, old @glasses)
  claim if not result { identical(self, old self) }

  // The drop that leaves the straw falls from the tip, in its own color.
  claim if result {
    @falling.last() is some(drop)
      and identical(drop.place, opening.tip)
      and identical(with_added(lined_up(@tube.slugs), end, drop.tint), lined_up(old @tube.slugs))
  }

  // It falls in front of any glass that's round the tip, unless the end came in over a rim.
  claim if result and @falling.last() is some(drop) {
    drop.is_in_front == (opening.glass is none and any it in @glasses { it.surrounds(opening.tip) })
  }

  if opening.cover != :open { return false }
  speed = @tube.outflow_at(end) * tube.pixels_a_drop
  tint = @tube.let_out(end) else return false
  is_in_front = opening.is_passing_in_front(@glasses)
  @falling.push(Drop { place: opening.tip, velocity: opening.outward * speed, tint, is_in_front })
  true
}
