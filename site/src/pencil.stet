// Drawing a new shape for the straw.
import ./play
import ./rules/coils
import ./rules/curve
import ./rules/room { Point }

// A line that's shorter than this was probably a slip.
const shortest_line = 150.0

pub var is_in_hand = false
pub var line: List<Point> = []

pub fn toggle() {
  @is_in_hand = not @is_in_hand
  @line = []
}

pub fn put_down() {
  @is_in_hand = false
  @line = []
}

// The line stops growing when it's as long as the straw.
pub fn draw_to(place: Point) {
  if @is_in_hand and curve.length(@line) < coils.straw_length {
    @line.push(room.within_reach(place))
  }
}

pub fn rub_out() { @line = [] }

pub fn finish() {
  if not @is_in_hand { return }
  if curve.length(@line) < shortest_line {
    play.refuse("Draw a longer line.")
    rub_out()
  } else {
    play.bend_along(@line)
    put_down()
  }
}
