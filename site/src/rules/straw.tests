// The second glass's inside runs from 242 to 358, and from its rim at 440 down to 600.
const glasses = [
  Glass { floor: point(900.0, 600.0), amount: 400 },
  Glass { floor: point(300.0, 600.0), amount: 400 },
]

// The glass that one end of a straight straw is dipped in. The rest runs off along `heading`.
fn dipped_in(end: End, tip: Point, heading: Point) -> Int? {
  var joints = List.filled_by(last_joint + 1, i => tip + heading * (F64(i) * link_length))
  if end == :heart { joints.reverse() }
  Straw(joints).opening(end, :open, glasses).dipped_in(glasses)
}

test "an end that comes over the rim is dipped, even at a slant" {
  heading = each(point(0.0, -1.0), point(0.28, -0.96), point(-0.28, -0.96))
  expect dipped_in(each(End.all), point(300.0, 550.0), heading) == 1
}

test "an end that passes by a glass's side or its bottom isn't dipped" {
  heading = each(point(1.0, 0.0), point(-1.0, 0.0), point(0.8, -0.6), point(0.0, 1.0))
  expect dipped_in(each(End.all), point(300.0, 550.0), heading) is none
}

test "an end that's over the surface, or hangs right past the glass, isn't dipped" {
  tip = point(300.0, each(430.0, 470.0, 610.0))
  expect dipped_in(each(End.all), tip, point(0.0, -1.0)) is none
}
