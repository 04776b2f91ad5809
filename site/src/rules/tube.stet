// The inside of the straw, as if it were pulled straight: slugs of lemonade, with pockets of air
// between them. Places in it are whole numbers of marks, counted from the star end.
import ./tint { Tint }

pub const length_in_drops = 200
pub const pixels_a_drop = 12.0
pub const drop_length = 100_000
pub const length = length_in_drops * drop_length

// A slug may bulge this far out of an end. That lets it slide smoothly, though lemonade only comes
// and goes in whole drops.
const max_bulge = 2 * drop_length

// A drop that comes in this close behind a slug traps no air.
pub const wetting_distance = drop_length / 2

// No slug goes further than this in a tick, or it would outrun the drop that's drawn in behind it.
pub const longest_step = wetting_distance * 9 / 10

pub table End | outward: F64 {
  star        | -1.0
  heart       | 1.0
}

pub fn End.other(self) -> End {
  if self == :star { :heart } else { :star }
}

// One value for each end.
pub data Both<T> { star: T, heart: T }

pub fn Both.at(self, end: End) -> edit T {
  match end {
    :star => @star
    :heart => @heart
  }
}

// Its speed is in drops a second, toward the heart end, and `traveled` is how far it has slid that
// way.
pub data Slug { from: Int, drops: List<Tint>, speed: F64 = 0.0, traveled: F64 = 0.0 }

pub fn Slug.to(self) -> Int { @from + @drops.size * drop_length }

// Slug i lies between pockets i and i + 1. `air` has each pocket's length, in drops, when it's
// neither squeezed nor stretched.
pub type Tube { pub readonly slugs: List<Slug>, pub readonly air: List<F64> }
  // No slug ever overlaps or passes the next one.
  claim every i in 1..@slugs.size { @slugs[i - 1].to() <= @slugs[i].from }
  claim every slug in @slugs {
    slug.drops.size > 0 and -max_bulge <= slug.from and slug.to() <= length + max_bulge
  }
  claim @air.size == @slugs.size + 1

pub fn Tube.new() -> Tube {
  claim result.amount() == 0

  Tube { slugs: [], air: [F64(length_in_drops)] }
}

pub spec fn Tube.amount(self) -> Int { @slugs.sum(slug => slug.drops.size) }

// Every drop in the straw, in order from the star end.
pub spec fn lined_up(slugs: [Slug]) -> [Tint] { slugs.flat_map(slug => slug.drops) }

// Where each of those drops starts.
pub spec fn places(slugs: [Slug]) -> [Int] { slugs.flat_map(slug => slug.places()) }

pub spec fn Slug.places(self) -> [Int] {
  range_list(0, @drops.size).map(i => @from + i * drop_length)
}

// A line without the item at one end.
pub spec fn trimmed<T: Exact>(line: [T], end: End, is_cut: Bool) -> [T] {
  if not is_cut or line.is_empty() { return line }
  if end == :star { line[1..] } else { line[..line.size - 1] }
}

pub spec fn middle<T: Exact>(line: [T], cuts: Both<Bool>) -> [T] {
  trimmed(trimmed(line, :star, cuts.star), :heart, cuts.heart)
}

pub spec fn are_apart(slugs: [Slug]) -> Bool {
  every i in 1..slugs.size { slugs[i - 1].to() < slugs[i].from }
}

pub spec fn are_still(slugs: [Slug]) -> Bool {
  every slug in slugs { slug.speed == 0.0 }
}

pub fn Tube.pocket_at(self, end: End) -> Int {
  match end {
    :star => 0
    :heart => @slugs.size
  }
}

// The index of the slug that's nearest an end, if there's any.
pub fn Tube.slug_nearest(self, end: End) -> Int? {
  if @slugs.is_empty() { return none }
  if end == :star { 0 } else { @slugs.size - 1 }
}

// The same, but only if that slug has got all the way to the tip.
pub fn Tube.slug_at(self, end: End) -> Int? {
  if @gap_at(end) <= 0 { @slug_nearest(end) } else { none }
}

// A pocket's length in marks. It's negative at an end that a slug bulges out of.
pub fn Tube.gap(self, pocket: Int) -> Int {
  from = if pocket == 0 { 0 } else { @slugs[pocket - 1].to() }
  to = if pocket == @slugs.size { length } else { @slugs[pocket].from }
  to - from
}

pub fn Tube.gap_at(self, end: End) -> Int { @gap(@pocket_at(end)) }

// How fast the slug that's nearest an end is moving toward it, in drops a second.
pub fn Tube.outflow_at(self, end: End) -> F64 {
  speed = match end {
    :star => @slugs.first()?.speed
    :heart => @slugs.last()?.speed
  }

  (speed else 0.0) * end.outward
}

pub fn Tube.set_air(edit self, pocket: Int, air: F64) {
  claim identical(@slugs, old @slugs)

  @air[pocket] = air
}

// How many marks a slug goes toward the heart in a tick.
pub type Step = Int where -longest_step <= it <= longest_step

// How far a slug goes if nothing's in its way, and its speed after that.
pub data Move { distance: Step, speed: F64 }

// Moves every slug. Whichever way they're going, the leaders go first, or one that had been caught
// would slip away again before it could merge.
pub fn Tube.slide_all(edit self, moves: [Move]) {
  require moves.size == @slugs.size
  claim @amount() == old @amount()
  claim @slugs.size == old @slugs.size
  claim every i in 0..@slugs.size { identical(@slugs[i].drops, (old @slugs)[i].drops) }

  claim every i, was in old @slugs {
    min(moves[i].distance, 0) <= @slugs[i].from - was.from <= max(moves[i].distance, 0)
  }

  claim every i, slug in @slugs { identical(slug.speed, moves[i].speed) }

  // A slug that's stopped short by its neighbor is left touching it.
  claim every i in 1..@slugs.size {
    @slugs[i - 1].to() == @slugs[i].from
      or (@slugs[i - 1].from >= (old @slugs)[i - 1].from + moves[i - 1].distance
        and @slugs[i].from <= (old @slugs)[i].from + moves[i].distance)
  }

  for at, move in moves {
    invariant every i in 0..@slugs.size {
      goal = (old @slugs)[i].from + (if i < at { min(moves[i].distance, 0) } else { 0 })
      goal <= @slugs[i].from <= (old @slugs)[i].from
        and (i == 0 or @slugs[i].from == goal or @slugs[i - 1].to() == @slugs[i].from)
    }

    invariant every i in 0..at {
      moves[i].distance >= 0 or identical(@slugs[i].speed, moves[i].speed)
    }

    if move.distance < 0 { @slide(at, move.distance, move.speed) }
  }

  spec halfway = @slugs
  for at, move in reverse moves {
    invariant every i in 0..@slugs.size {
      goal = halfway[i].from + (if i >= at { max(moves[i].distance, 0) } else { 0 })
      halfway[i].from <= @slugs[i].from <= goal
        and (i == @slugs.size - 1 or @slugs[i].from == goal or @slugs[i].to() == @slugs[i + 1].from)
    }

    invariant every i in 0..@slugs.size {
      (i < at and moves[i].distance >= 0) or identical(@slugs[i].speed, moves[i].speed)
    }

    if move.distance >= 0 { @slide(at, move.distance, move.speed) }
  }
}

// Moves a slug by `distance`, or as far as it can go before it touches its neighbor.
fn Tube.slide(edit self, index: Int, distance: Int, speed: F64) {
  claim @amount() == old @amount()
  claim @slugs.size == old @slugs.size
  claim every i in 0..@slugs.size { identical(@slugs[i].drops, (old @slugs)[i].drops) }

  behind = @gap(index) + (if index == 0 { max_bulge } else { 0 })
  ahead = @gap(index + 1) + (if index == @slugs.size - 1 { max_bulge } else { 0 })
  moved = distance.clamp(-behind, ahead)
  @slugs[index].from += moved
  @slugs[index].traveled += in_drops(moved)
  @slugs[index].speed = speed
}

// Merges all the slugs that touch, and returns how many pockets that closed.
pub fn Tube.merge_touching(edit self) -> Int {
  claim identical(lined_up(@slugs), lined_up(old @slugs))
  claim places(@slugs) == places(old @slugs)
  claim @amount() == old @amount()
  claim are_apart(@slugs)
  claim if are_apart(old @slugs) { identical(self, old self) }

  count_before = @slugs.size
  var pocket = 1
  while pocket < @slugs.size {
    if not @merge_across(pocket) { pocket += 1 }
  }

  count_before - @slugs.size
}

// Makes one slug of the two on either side of a pocket, if they touch.
fn Tube.merge_across(edit self, pocket: Int) -> Bool {
  require 0 < pocket < @slugs.size
  claim result == (old @slugs[pocket - 1].to() == old @slugs[pocket].from)
  claim if result { @slugs.size == old @slugs.size - 1 } else { identical(self, old self) }
  claim identical(lined_up(@slugs), lined_up(old @slugs))
  claim places(@slugs) == places(old @slugs)
  claim @amount() == old @amount()

  if @gap(pocket) > 0 { return false }
  @slugs[pocket - 1] = joined(@slugs[pocket - 1], @slugs[pocket])
  _ = @slugs.remove(pocket)
  _ = @air.remove(pocket)
  true
}

fn joined(first: Slug, second: Slug) -> Slug {
  drops = first.drops + second.drops
  momentum = first.speed * F64(first.drops.size) + second.speed * F64(second.drops.size)
  traveled = if first.drops.size >= second.drops.size { first.traveled } else { second.traveled }
  Slug { from: first.from, speed: momentum / F64(drops.size), drops, traveled }
}

pub spec fn Slug.blended(self, share: F64) -> [Tint] {
  range_list(0, @drops.size).map(i => tint.blended(@drops, share, i))
}

// Each drop in a slug trades this share of its color with the next.
pub fn Tube.blend(edit self, index: Int, share: F64) {
  claim @amount() == old @amount() and @slugs.size == old @slugs.size
  claim every i in 0..@slugs.size {
    @slugs[i].from == (old @slugs)[i].from and @slugs[i].drops.size == (old @slugs)[i].drops.size
  }

  claim every i in 0..@slugs.size { i == index or identical(@slugs[i], (old @slugs)[i]) }
  claim identical(@slugs[index].drops, (old @slugs)[index].blended(share))

  tint.blend(edit @slugs[index].drops, share)
}

// Puts a drop in the mouth of one end, as a slug of its own.
pub fn Tube.take_in(edit self, end: End, drop: Tint) {
  require @gap_at(end) >= 0
  claim @amount() == old @amount() + 1
  claim if end == :star { identical(lined_up(@slugs), [drop] + lined_up(old @slugs)) }
  claim if end == :heart { identical(lined_up(@slugs), lined_up(old @slugs) + [drop]) }
  claim trimmed(places(@slugs), end, true) == places(old @slugs)

  gap = @gap_at(end)
  reach = if gap <= wetting_distance { gap } else { 0 }
  match end {
    :star => {
      @slugs.insert(0, Slug { from: reach - drop_length, drops: [drop] })
      @air.insert(0, 0.0)
    }
    :heart => {
      @slugs.push(Slug { from: length - reach, drops: [drop] })
      @air.push(0.0)
    }
  }
}

// Takes away the drop at one end, if it has slid clear of the tip. One that's only just been drawn
// stays until it's pushed.
pub fn Tube.let_out(edit self, end: End) -> Tint? {
  claim (result is none) == (old @gap_at(end) >= -drop_length)
  claim if result is none { identical(self, old self) } else { @amount() == old @amount() - 1 }
  claim if result is some(drop) and end == :star {
    identical([drop] + lined_up(@slugs), lined_up(old @slugs))
  }

  claim if result is some(drop) and end == :heart {
    identical(lined_up(@slugs) + [drop], lined_up(old @slugs))
  }

  claim if result is not none { places(@slugs) == trimmed(places(old @slugs), end, true) }

  if @gap_at(end) >= -drop_length { return none }
  pocket = @pocket_at(end)
  drop = match end {
    :star => remove_first_drop(edit @slugs)
    :heart => remove_last_drop(edit @slugs)
  }

  if @air.size > @slugs.size + 1 { _ = @air.remove(pocket) }
  drop
}

fn remove_first_drop(edit slugs: List<Slug>) -> Tint {
  var slug = slugs.remove(0)
  drop = slug.drops.remove(0)
  slug.from += drop_length
  if not slug.drops.is_empty() { slugs.insert(0, slug) }
  drop
}

fn remove_last_drop(edit slugs: List<Slug>) -> Tint {
  var slug = slugs.remove(slugs.size - 1)
  drop = slug.drops.remove(slug.drops.size - 1)
  if not slug.drops.is_empty() { slugs.push(slug) }
  drop
}

// Adds a resting slug beyond all the others, to set a scene. `from` is counted in drops.
pub fn Tube.load(edit self, from: Size, amount: Size, color: Tint) {
  require amount > 0 and from + amount <= length_in_drops
  require length - @gap_at(:heart) <= from * drop_length

  @air[@slugs.size] -= F64(length_in_drops - from)
  @slugs.push(Slug { from: from * drop_length, drops: List.filled(amount, color) })
  @air.push(F64(length_in_drops - from - amount))
}

pub fn in_drops(marks: Int) -> F64 { F64(marks) / F64(drop_length) }
