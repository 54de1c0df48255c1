import ./helpers { add_seated, piece, point, ring }

test "parts and loops are counted" {
  var model = Sculpture.new()
  expect (part_count(model), loop_count(model)) == (0, 0)
  model = ring("b1+1 b1+2 b1-1 b1-2")
  expect (part_count(model), loop_count(model)) == (1, 1)
  _ = add_seated(edit model, point("9 9 9"), piece("r1+1"))
  _ = model.place_ball(point("5 5 5"))
  expect (part_count(model), loop_count(model)) == (3, 1)
  model.remove_ball(1)
  expect (part_count(model), loop_count(model)) == (3, 0)
}

test "a route is a shortest one, and follows only seated struts" {
  expect Joints(ring("b1+1 b1+1 b1+2 b1-1 b1-1 b1-2")).route(1, 5) == [1, 6, 5]
  var open = ring("b2+1 b1+2 b1-1 b1-2")
  expect Joints(open).route(1, 4) == [1, 2, 3, 4]
  _ = open.remove_struts(2, 3)
  expect Joints(open).route(1, 4) is none
}
