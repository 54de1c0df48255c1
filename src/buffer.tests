test "an integer is written as usual" (number: Int, digits: u8) {
  var out = Buffer(), expected = ""
  for size in [number, number >> (digits % 64), 999, 1000, 999_999, 1_000_000, -999, -1000, 0] {
    out.add_int(size)
    expected.add("{size}")
  }

  expect out.contents() == expected.bytes
}

test "a vector is written as usual" {
  vector = Vector(
    Golden(each(-2..=2), each(-2..=2)),
    Golden(-1001, 11),
    Golden(each(0, Int.min_value()), -1_000_001),
  )
  var out = Buffer()
  out.add_vector(vector)
  expect out.contents() == "{vector}".bytes
}
