// Lemonade on the loose: drops that are falling, and the puddles that they make.
import ./glass { Glass, stand_alike }
import ./room { Point, point, tick_seconds }
import ./tint { Tint }

// A drop that `is_in_front` left an end that was passing in front of a glass. It meets no glass on
// its way to the table.
pub data Drop { place: Point, velocity: Point, tint: Tint, is_in_front: Bool = false }
pub data Puddle { x: F64, amount: Int, tint: Tint } where amount > 0

// The share of its sideways speed that a drop keeps when it hits a wall.
const bounciness = 0.15

// An overflow runs down this far outside its glass.
const overflow_reach = 8.0

pub fn Puddle.half_width(self) -> F64 { 6.0 + 7.0 * F64(@amount).sqrt() }

fn Puddle.touches(self, other: Puddle) -> Bool {
  (@x - other.x).abs() <= @half_width() + other.half_width()
}

// Puddles that touch have run together.
spec fn are_separate(puddles: [Puddle]) -> Bool {
  every later in 0..puddles.size {
    every earlier in 0..later { not puddles[later].touches(puddles[earlier]) }
  }
}

pub spec fn in_glasses(glasses: [Glass]) -> Int { glasses.sum(it => Int(it.amount)) }
pub spec fn in_puddles(puddles: [Puddle]) -> Int { puddles.sum(it => it.amount) }

// Lands the drops that have arrived, and returns the others, a tick further on.
pub fn rain(drops: [Drop], edit glasses: List<Glass>, edit puddles: List<Puddle>) -> List<Drop> {
  claim result.size + in_glasses(glasses) + in_puddles(puddles)
    == drops.size + in_glasses(old glasses) + in_puddles(old puddles)
  claim stand_alike(glasses, old glasses)
  claim every index, was in old glasses { glasses[index].amount >= was.amount }
  claim if are_separate(old puddles) { are_separate(puddles) }

  var still_falling = List<Drop>()
  for before in drops {
    var drop = before
    if drop.land(edit glasses, edit puddles) { continue }
    drop.fall(if drop.is_in_front { [] } else { glasses })
    still_falling.push(drop)
  }

  still_falling
}

// Moves a drop on by a tick. It can get into a glass only through the top.
fn Drop.fall(edit self, glasses: [Glass]) {
  @velocity.y += room.gravity * tick_seconds
  here = @place
  beside = point(here.x + @velocity.x * tick_seconds, here.y)
  hits_a_glass = glasses.any(it => it.surrounds(here) != it.surrounds(beside))
  if hits_a_glass or not (0.0 <= beside.x <= room.width) {
    @velocity.x *= -bounciness
  } else {
    @place.x = beside.x
  }

  floor = glasses.first_where(it => it.surrounds(here))?.floor.y else room.table_top
  next = point(@place.x, min(here.y + @velocity.y * tick_seconds, floor))
  hits_an_underside = glasses.any(it => here.y > it.floor.y and it.surrounds(next))
  if hits_an_underside { @velocity.y = 0.0 } else { @place = next }
}

// A glass that has moved takes along a drop that its side or its bottom would have passed through.
pub fn Drop.give_way(edit self, was: Glass, now: Glass) {
  if @is_in_front { return }
  is_under_the_rim = @place.y >= max(was.rim(), now.rim())
  if is_under_the_rim and was.surrounds(@place) != now.surrounds(@place) {
    @place = now.floor + (@place - was.floor)
  }
}

// Adds the drop to the glass or the puddle that it has reached. Returns false if it's still
// falling.
fn Drop.land(edit self, edit glasses: List<Glass>, edit puddles: List<Puddle>) -> Bool {
  claim in_glasses(glasses) + in_puddles(puddles)
    == in_glasses(old glasses) + in_puddles(old puddles) + (if result { 1 } else { 0 })
  claim if old @is_in_front { identical(glasses, old glasses) }

  here = @place
  if not @is_in_front and glasses.find_where(it => it.surrounds(here)) is some(index) {
    if here.y < glasses[index].surface() { return false }
    if glasses[index].add(@tint) { return true }
    @run_over(glasses[index])
    return false
  }

  if here.y < room.table_top { return false }
  add_puddle(edit puddles, Puddle { x: here.x, amount: 1, tint: @tint })
  true
}

// Sends the drop over the nearer side of a glass that's full.
fn Drop.run_over(edit self, full: Glass) {
  side = if @place.x < full.floor.x { -1.0 } else { 1.0 }
  @place = point(full.floor.x + side * (glass.half_width + overflow_reach), full.rim())
  @velocity = point(side * 15.0, 0.0)
}

// The new puddle runs together with any that it touches, which may make it reach others.
fn add_puddle(edit puddles: List<Puddle>, added: Puddle) {
  claim in_puddles(puddles) == in_puddles(old puddles) + added.amount
  claim if are_separate(old puddles) { are_separate(puddles) }

  var pool = added
  loop {
    invariant if are_separate(old puddles) { are_separate(puddles) }

    touched = puddles.find_where(other => pool.touches(other)) else break
    pool = run_together(pool, puddles.remove(touched))
  }

  puddles.push(pool)
}

fn run_together(a: Puddle, b: Puddle) -> Puddle {
  amount = a.amount + b.amount
  share = F64(b.amount) / F64(amount)
  Puddle { x: a.x + (b.x - a.x) * share, amount, tint: a.tint + (b.tint - a.tint) * share }
}

// Takes one drop from the first puddle.
pub fn soak_up(edit puddles: List<Puddle>) {
  require puddles.size > 0
  claim in_puddles(puddles) == in_puddles(old puddles) - 1

  first = puddles.remove(0)
  if first.amount > 1 {
    puddles.insert(0, Puddle { ..first, amount: first.amount - 1 })
  }
}
