import ./helpers { Edit, built, piece, point, ring }

test "a square closes, and a square with one long side shows by how much it doesn't" {
  expect gaps(ring("b1+1 b1+2 b1-1 b1-2")).is_empty()
  expect gaps(ring("b2+1 b1+2 b1-1 b1-2"))
    == [Gap { strut: Strut { from: 4, to: 1, piece: piece("b1-2") }, offset: point("2-2phi 0 0") }]
}

test "each size is as long as the two below it" {
  expect gaps(ring("r1+3 r2+3 r3-3")).is_empty() and gaps(ring("y2+7 y3+7 y4-7")).is_empty()
}

test "a miss of a trillionth is a gap" {
  var model = Sculpture.new()
  from = model.place_ball(space.origin)
  to = model.place_ball(point("591286729881-365435296162phi 0 0"))
  model.add_strut(Strut { from, to, piece: piece("b1+1") })
  expect gaps(model).map(gap => gap.offset) == [point("591286729879-365435296162phi 0 0")]
}

test "a gap from one corner of space to the other is exact" {
  var model = Sculpture.new()
  from = model.place_ball(point("1000000000000 0 0"))
  to = model.place_ball(point("-1000000000000 0 0"))
  model.add_strut(Strut { from, to, piece: piece("b1+1") })
  expect gaps(model).map(gap => "{gap.offset}") == ["(-2000000000002, 0, 0)"]
}

test "the gaps are those of all the struts that miss" (steps: List<Edit>) {
  model = built(steps)
  expect gaps(model).map(gap => gap.strut)
    == model.struts().filter(strut => not model.is_seated(strut))
}
