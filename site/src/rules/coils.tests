fn turns_in(joints: [Point]) -> F64 {
  List.filled_by(joints.size - 2, i => curve.bend_at(joints, i + 1)).sum() / tau
}

test "the slack in a short line is wound into loops" {
  joints = wound_along([point(100.0, 200.0), point(1100.0, 200.0)])
  expect joints[0] == point(100.0, 200.0)
  expect (joints[last_joint] - point(1100.0, 200.0)).length() < 0.01
  expect curve.length(joints).is_near(straw_length, 15.0)
  expect turns_in(joints).is_near(5.0, 0.01)
}

test "the straw runs out along a line that's too long" {
  joints = wound_along([point(0.0, 200.0), point(3000.0, 200.0)])
  expect (joints[last_joint] - point(2400.0, 200.0)).length() < 0.01
}
