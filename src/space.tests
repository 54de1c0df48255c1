fn small_vector(parts: [i8; 6]) -> Vector {
  Vector(Golden(parts[0], parts[1]), Golden(parts[2], parts[3]), Golden(parts[4], parts[5]))
}

test "dot and cross products agree with floats" (first: [i8; 6], second: [i8; 6]) {
  (a, b) = (small_vector(first), small_vector(second))
  expect (a.dot(b).to_float() - a.to_floats().dot(b.to_floats())).abs() < 1e-6
  expect (a.cross(b).to_floats() - a.to_floats().cross(b.to_floats())).length() < 1e-6
}

test "a point may be at the limit, but not past it" {
  edge = Vector(golden.zero, Golden(max_part, -max_part), golden.zero)
  expect edge.to_point() == edge
  step = Vector(golden.zero, each(golden.one, golden.phi.negated()), golden.zero)
  expect edge.plus(step).to_point() fails Overflow {}
}

expect "{small_vector([1, 0, 0, -1, 2, 3])}" == "(1, -phi, 2+3phi)"
