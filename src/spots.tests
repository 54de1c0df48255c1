import ./space { Point }

test "a rough position is off by at most about one in each coordinate" (point: Point) {
  floats = point.to_floats()
  for i, exact in [floats.x, floats.y, floats.z] {
    expect (F64(rough_position(point)[i]) - exact * F64(scale)).abs() < 1.1
  }
}
