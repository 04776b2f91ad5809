// Air that has left the straw under a surface. It's only for show, and moves no lemonade.
import ./glass { Glass }
import ./opening { Opening }
import ./room { Point, point, tick_seconds }

// `offset` is from the middle of its glass's floor, so that it goes where the glass does.
pub data Bubble { glass: Int, offset: Point, drift: F64, radius: F64 }

pub type Bubbles {
  pub readonly rising: List<Bubble> = [],
  air: F64 = 0.0,
  made: Int = 0,
  froth_ticks: Int = 0,
}

// This is in drops.
const air_in_a_bubble = 2.0
const most_bubbles = 24

// A bubble rises this many of its own radiuses in a second.
const buoyancy = 26.0

// In a shallow glass, each bubble of a gentle breath pops before the next one comes. Its froth
// lasts this long, which bridges the gap.
const ticks_of_froth = room.ticks_a_second / 8

pub fn Bubbles.new() -> Bubbles { Bubbles {} }

pub fn Bubbles.are_coming(self) -> Bool { not @rising.is_empty() or @froth_ticks > 0 }

// Gathers air at an end that's in a glass, until there's enough for a bubble.
pub fn Bubbles.blow(edit self, air: F64, from: Opening, glasses: [Glass]) {
  index = from.glass else return

  // Even a gale makes bubbles one at a time.
  @air += min(air, air_in_a_bubble / 8.0)
  if @air < air_in_a_bubble or @rising.size >= most_bubbles { return }
  @air = 0.0
  @made += 1
  @froth_ticks = ticks_of_froth
  drift = F64(@made * 7 % 11 - 5) * 34.0
  offset = from.tip - glasses[index].floor
  @rising.push(Bubble { glass: index, offset, drift, radius: F64(5 + @made * 3 % 7) })
}

// Moves the bubbles on by a tick. Those that reach the surface pop.
pub fn Bubbles.rise(edit self, glasses: [Glass]) {
  if @froth_ticks > 0 { @froth_ticks -= 1 }
  for edit bubble in @rising {
    reach = glass.half_width - bubble.radius
    bubble.offset.x = (bubble.offset.x + bubble.drift * tick_seconds).clamp(-reach, reach)
    bubble.offset.y = min(bubble.offset.y - buoyancy * bubble.radius * tick_seconds, -bubble.radius)
    bubble.drift *= 0.985
  }

  @rising.retain(bubble => bubble.place(glasses).y > glasses[bubble.glass].surface())
}

pub fn Bubble.place(self, glasses: [Glass]) -> Point { glasses[@glass].floor + @offset }

test "a bubble rises, and pops at the surface" {
  glasses = [Glass { floor: point(100.0, 600.0), amount: 300 }]
  end = Opening { tip: point(100.0, 595.0), outward: point(0.0, 1.0), glass: 0 }
  var bubbles = Bubbles()
  for _ in 0..8 { bubbles.blow(1.0, end, glasses) }
  expect bubbles.rising.size == 1
  for _ in 0..room.ticks_a_second { bubbles.rise(glasses) }
  expect bubbles.rising.is_empty()
}
