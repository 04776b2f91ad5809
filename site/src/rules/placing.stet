// Where the glasses can stand, and how they get there.
import ./curve
import ./glass { Glass }
import ./room { Point, point }

// This is in pixels a tick. It's slow enough for a seated end to keep up.
const glass_speed = 6.0

// Each glass needs this much of the table for the books that it stands on.
pub const glass_spacing = 170.0
pub const lowest_floor = room.table_top - glass.base_thickness
pub const highest_floor = 260.0

// The glasses are in order from the left, and can't get past each other.
pub fn next_floor(glasses: [Glass], index: Int, toward: Point) -> Point {
  left = (glasses.get(index - 1)?.floor.x else (-glass_spacing / 2.0)) + glass_spacing
  right = (glasses.get(index + 1)?.floor.x else (room.width + glass_spacing / 2.0)) - glass_spacing
  goal = point(min(max(toward.x, left), right), toward.y.clamp(highest_floor, lowest_floor))
  glasses[index].floor + curve.limited(goal - glasses[index].floor, glass_speed)
}
