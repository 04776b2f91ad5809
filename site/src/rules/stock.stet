// What's in the Stand's glasses as a day begins.
import ./glass { Glass }
import ./room { Point }
import ./tint

// Glasses can't pass each other, so the cup is always the last of the four.
pub const cup = 3

pub fn glasses_at(floors: [Point]) -> List<Glass> {
  require floors.size == cup + 1

  [
    Glass { floor: floors[0], amount: 500, tint: tint.pink },
    Glass { floor: floors[1], amount: 500, tint: tint.yellow },
    Glass { floor: floors[2], amount: 500, tint: tint.blue },
    Glass { floor: floors[cup] },
  ]
}
