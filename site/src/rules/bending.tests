import ./room { point }

// A wavy straw that fills the room from side to side.
pub fn wavy() -> List<Point> {
  var joints: List<Point> = [point(100.0, 300.0)]
  for i in 0..last_joint {
    angle = 1.7 * (F64(i) / 8.0).cos()
    joints.push(joints[i] + point(angle.cos(), angle.sin()) * link_length)
  }

  joints
}

pub fn expect_a_sound_straw(joints: [Point]) {
  expect joints.size == last_joint + 1
  for i in 0..last_joint {
    expect (joints[i + 1] - joints[i]).length().is_near(link_length, 0.5)
  }

  for i in 1..last_joint { expect curve.bend_at(joints, i).abs() < sharpest_bend + 0.1 }
  for joint in joints { expect (room.within_reach(joint) - joint).length() < 10.0 }
}

pub const half_an_inch = 12.5

fn pull(edit joints: [Point], joint: Int, toward: Point) {
  for _ in 0..room.ticks_a_second {
    _ = step(edit joints, [Pull { joint, toward, strength: 200.0 }])
  }
}

test "a straw that's left alone keeps its shape" {
  var joints = wavy()
  expect step(edit joints, []) < 0.001
}

test "a pull bends the straw nearby, and hardly moves the far end" {
  var joints = wavy()
  target = joints[20] + point(0.0, 150.0)
  pull(edit joints, 20, target)
  expect (joints[20] - target).length() < 1.0
  expect (joints[last_joint] - wavy()[last_joint]).length() < 10.0
}

test "no pull stretches the straw, kinks it or takes it out of the room" {
  var joints = wavy()
  pull(edit joints, each(0, 70, 200), point(each(20.0, 1180.0), each(20.0, 650.0)))
  expect_a_sound_straw(joints)
}
