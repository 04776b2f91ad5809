// One end of the straw, as the lemonade meets it.
import ./breath { Cover }
import ./glass { Glass }
import ./room { Point }

// `outward` is the way that the end points. `glass` is the one that it has come into over the rim.
pub data Opening { tip: Point, outward: Point, cover: Cover = :open, glass: Int? = none }

// The glass whose surface this end is under.
pub fn Opening.dipped_in(self, glasses: [Glass]) -> Int? {
  claim if result is some(index) { 0 <= index < glasses.size and glasses[index].submerges(@tip) }
  claim result is none or result == @glass
  claim every index, it in glasses {
    if @glass == index and it.submerges(@tip) { result == index }
  }

  index = try @glass
  if glasses[index].submerges(@tip) { index } else { none }
}

// Whether this end is within a glass's outline, without having come in over its rim.
pub fn Opening.is_passing_in_front(self, glasses: [Glass]) -> Bool {
  @glass is none and glasses.any(it => it.surrounds(@tip))
}

// How far under a surface this end is. That's 0 in the air.
pub fn Opening.depth(self, glasses: [Glass]) -> F64 {
  index = @dipped_in(glasses) else return 0.0
  @tip.y - glasses[index].surface()
}

// Where this end's star or heart is, beside the straw and a little back from the tip.
pub fn Opening.charm(self) -> Point {
  room.within_reach(@tip + room.point(-22.0, 31.0).rotate(@outward))
}
