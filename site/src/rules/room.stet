// The space that everything happens in. Lengths are in the picture's pixels, of which 300 make a
// foot, and y points down.
import vectors { Vec2 }

pub type Point = Vec2<F64>

pub const width = 1200.0
pub const height = 720.0
pub const table_top = 668.0
pub const center = point(width / 2.0, table_top / 2.0)

// This is in pixels a second squared. It's a fifth of the real thing, so that the eye can follow.
pub const gravity = 1900.0

// Time passes in equal ticks, so that the lemonade acts the same at any frame rate.
pub const ticks_a_second = 240
pub const tick_seconds = 1.0 / F64(ticks_a_second)

pub fn point(x: F64, y: F64) -> Point { Point { x, y } }

// The straw stays between these corners, where it's in sight and above the table.
pub const top_left = point(16.0, 16.0)
pub const bottom_right = point(width - 16.0, table_top - 10.0)

// The nearest place that the straw can be.
pub fn within_reach(place: Point) -> Point {
  point(place.x.clamp(top_left.x, bottom_right.x), place.y.clamp(top_left.y, bottom_right.y))
}
