// What a straw remembers as it's turned, so that it can spring back from being squashed.
import math { tau }
import ./curve
import ./glass { Glass }
import ./room { Point }
import ./tube { Both, End }

pub data Turned {
  // The straw as she last bent it, and the floor of any glass that each end was in.
  shape: List<Point>,
  floors: Both<Point?>,
  // How far clockwise it has turned since.
  radians: F64 = 0.0,
}

// Nobody can time a press to the frame, so a turn that's within this many radians of coming back
// counts as back.
const leeway = 0.05

// Where the straw would be if nothing were in its way.
pub fn Turned.unsquashed(self) -> List<Point> {
  // Past the leeway it catches up smoothly.
  most = max(2.0 * (@from_start().abs() - leeway), 0.0)
  curve.turned(@shape, @from_start().clamp(-most, most))
}

pub fn Turned.is_back(self) -> Bool { @from_start().abs() <= leeway }

// Whether an end and the glass that it was in are both back where they were.
pub fn Turned.is_back_in(self, end: End, holder: Glass) -> Bool {
  @is_back() and @floors.at(end) == holder.floor
}

fn Turned.from_start(self) -> F64 { @radians - tau * (@radians / tau).round() }
