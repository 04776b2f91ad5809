// Turns points and tints into the text that SVG wants.
import vectors { Vec3, vec3 }
import ../rules/room { Point }
import ../rules/tint { Tint }

type Color = Vec3<F64>

const yellow: Color = vec3(255.0, 212.0, 40.0)
const pink: Color = vec3(255.0, 84.0, 142.0)
const blue: Color = vec3(40.0, 164.0, 250.0)
const orange: Color = vec3(255.0, 134.0, 44.0)
const green: Color = vec3(70.0, 200.0, 90.0)
const purple: Color = vec3(150.0, 84.0, 226.0)

// Averaging light would make gray of yellow and blue, so each pair of dyes is steered toward the
// color that paint would make.
pub fn color_of(dyes: Tint) -> (Int, Int, Int) {
  mixed = yellow * dyes.yellow
    + pink * dyes.pink
    + blue * dyes.blue
    + steering(yellow, pink, orange) * (dyes.yellow * dyes.pink)
    + steering(yellow, blue, green) * (dyes.yellow * dyes.blue)
    + steering(pink, blue, purple) * (dyes.pink * dyes.blue)
  (channel(mixed.x), channel(mixed.y), channel(mixed.z))
}

fn steering(a: Color, b: Color, halfway: Color) -> Color { halfway * 4.0 - (a + b) * 2.0 }

fn channel(level: F64) -> Int { level.round().to_int_clamped(0, 255) }

pub fn xy(place: Point) -> Text { "{tenths(place.x)} {tenths(place.y)}" }

fn tenths(number: F64) -> F64 { (number * 10.0).round() / 10.0 }

expect color_of(tint.pink) == (255, 84, 142)
expect color_of(tint.yellow.stirred(1, tint.blue)) == (70, 200, 90)
