// A glass of lemonade, which is always stirred to one color.
import ./room { Point, point }
import ./tint { Drink, Tint }

pub const capacity = 500

// These are measured on the inside.
pub const half_width = 58.0
pub const height = 160.0

pub const base_thickness = 12.0
pub const wall_thickness = 6.0

// The first drop covers the floor this deep, so that a straw can get the very last one.
pub const film_depth = 5.0
pub const depth_of_a_drop = 0.3

pub type Amount = Int where 0 <= it <= capacity

// `floor` is the middle of the bottom, on the inside.
pub data Glass { floor: Point, amount: Amount = 0, tint: Tint = tint.yellow }

pub fn Glass.drink(self) -> Drink { Drink { amount: @amount, tint: @tint } }

pub fn Glass.left(self) -> F64 { @floor.x - half_width }
pub fn Glass.right(self) -> F64 { @floor.x + half_width }
pub fn Glass.rim(self) -> F64 { @floor.y - height }

pub fn Glass.surface(self) -> F64 {
  if @amount == 0 { @floor.y } else { @floor.y - film_depth - F64(@amount) * depth_of_a_drop }
}

pub fn Glass.surrounds(self, place: Point) -> Bool {
  @left() <= place.x <= @right() and @rim() <= place.y <= @floor.y
}

// Whether a straight move goes down through the floor, and ends under it.
pub fn Glass.floor_lies_between(self, from: Point, to: Point) -> Bool {
  if not (from.y <= @floor.y < to.y) { return false }
  crossing = from.mix(to, (@floor.y - from.y) / (to.y - from.y))
  [crossing, to].all(it => @left() <= it.x <= @right())
}

pub fn Glass.submerges(self, place: Point) -> Bool {
  spec is_inside = @floor.x - half_width <= place.x <= @floor.x + half_width
    and @floor.y - height <= place.y <= @floor.y
  claim result == (is_inside and @amount > 0 and place.y > @surface())

  @amount > 0 and @surrounds(place) and place.y > @surface()
}

pub spec fn stand_alike(now: [Glass], before: [Glass]) -> Bool {
  now.size == before.size and every index, was in before { identical(now[index].floor, was.floor) }
}

// Taking a drop never raises the surface.
pub proof fn was_submerged_before(was: Glass, now: Glass, place: Point) {
  require identical(now.floor, was.floor) and was.amount - 1 <= now.amount <= was.amount
  require now.submerges(place)
  claim was.submerges(place)

  more_leaves_less(
    was.floor.y - film_depth,
    F64(now.amount) * depth_of_a_drop,
    F64(was.amount) * depth_of_a_drop,
    place.y,
  )
}

proof fn more_leaves_less(from: F64, less: F64, more: F64, limit: F64) {
  require 0.0 <= less <= more <= height and from - less < limit
  claim from - more < limit
}

// Returns false if the glass is already full.
pub fn Glass.add(edit self, drop: Tint) -> Bool {
  claim result == (old @amount < capacity)
  claim @amount == old @amount + (if result { 1 } else { 0 })

  if @amount == capacity { return false }
  @tint = @tint.stirred(@amount, drop)
  @amount += 1
  true
}

// How poor a home this would be for a spilled drop. Its own color is best, then an empty glass.
pub fn Glass.mismatch(self, drop: Tint) -> Int {
  match @amount {
    0 => 1
    glass.capacity => 3
    else => if @tint.hue() == drop.hue() { 0 } else { 2 }
  }
}

test "only what's inside the glass and under its surface is submerged" {
  glass = Glass { floor: point(100.0, 600.0), amount: 100 }
  expect glass.surface() == 565.0
  expect glass.submerges(point(100.0, 566.0))
  expect not glass.submerges(point(100.0, 565.0))
  expect glass.submerges(point(42.0, 600.0)) and glass.submerges(point(158.0, 600.0))
  expect not glass.submerges(point(41.0, 590.0))
  expect not glass.submerges(point(159.0, 590.0))
  expect not glass.submerges(point(100.0, 601.0))
}

test "a full glass's surface is under its rim" {
  glass = Glass { floor: point(100.0, 600.0), amount: capacity }
  expect glass.surface() > glass.rim()
}
