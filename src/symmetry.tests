import ./closure
import ./helpers { Edit, add_seated, apply, built, contents, piece, point, ring }
import ./sculpture { TooLarge }

fn axis(name: Str) -> Axis { Axis.parse(name) else panic("the kit has no {name}") }

fn counts(model: Sculpture) -> (Int, Int) { (model.ball_count(), model.strut_count()) }

test "the groups have the right sizes" {
  expect Group.full.symmetries().size == 120 and Group.icosahedral.symmetries().size == 60
  for line in kit.axes {
    expect Group.around(line).symmetries().size == line.color.fold
  }

  expect Group.inversion.symmetries().all(motion => all_symmetries.has(motion))
}

test "every symmetry keeps each strut's color and size, and the angles between them" {
  fixed = piece("r1+1")
  for motion in all_symmetries {
    for strut in kit.pieces {
      image = motion.apply_to_piece(strut)
      expect image.color() == strut.color() and image.size == strut.size
      expect image.vector().dot(motion.apply_to_piece(fixed).vector())
        == strut.vector().dot(fixed.vector())
    }
  }
}

test "one edge makes an icosahedron, about any center" {
  center = point(each("0 0 0", "1 phi 100"))
  var model = Sculpture.new()
  _ = add_seated(edit model, center.plus(point("0 1 phi")).to_point(), piece("b1-2"))
  repeat(edit model, each(Group.icosahedral, Group.full), center)
  expect counts(model) == (12, 30) and closure.gaps(model).is_empty()
}

test "a mirror reverses what's along its axis, and inversion reverses everything" {
  var model = Sculpture.new()
  _ = model.place_ball(point("1 2 3"))
  repeat(edit model, :mirror(axis("b2")), space.origin)
  repeat(edit model, :inversion, space.origin)
  expect model.balls().map(ball => model.point(ball))
    == ["1 2 3", "1 -2 3", "-1 -2 -3", "-1 2 -3"].map(text => point(text))
}

test "a gap is repeated with the rest" {
  var model = ring("b2+1 b1+2 b1-1 b1-2")
  repeat(edit model, :around(axis("r1")), space.origin)
  expect counts(model) == (16, 20) and closure.gaps(model).size == 5
}

test "repeating keeps a sculpture closed or open, and a second time adds nothing" (
  steps: List<Edit>,
) {
  var model = built(steps.first_items(8))
  was_closed = closure.gaps(model).is_empty()
  repeat(edit model, :around(axis("r4")), space.origin)
  expect closure.gaps(model).is_empty() == was_closed
  once = contents(model)
  repeat(edit model, :around(axis("r4")), space.origin)
  expect contents(model) == once
}

test "an image that has halves or is too large is refused" {
  var model = Sculpture.new()
  _ = model.place_ball(point("1 0 0"))
  expect repeat(edit model, :icosahedral, space.origin) fails OffLattice { ball: 1 }
  model = Sculpture.new()
  _ = model.place_ball(point("1000000000000+1000000000000phi 1000000000000+1000000000000phi 0"))
  expect repeat(edit model, :icosahedral, space.origin) fails Overflow {}
  expect repeat_along(
    edit model,
    piece("b4+3"),
    each(500_000_000_000, Int.max_value()),
  ) fails Overflow {}
}

test "squares in a row share their sides" {
  var model = ring("b1+1 b1+2 b1-1 b1-2")
  repeat_along(edit model, piece("b1+1"), 2)
  expect counts(model) == (8, 10) and closure.gaps(model).is_empty()
}

// The plain way, which places each copy's balls and struts one at a time.
fn plain_repeat_along(edit model: Sculpture, step: Piece, copies: Int) {
  original = copy model
  for count in 1..=copies {
    var images = Map<Ball, Ball>()
    for ball in original.balls() {
      moved = original.point(ball).plus(step.vector().scaled(Golden(count, 0)))
      images[ball] = model.place_ball(moved.to_point())
    }

    for strut in original.struts() {
      (some(from), some(to)) = (images.get(strut.from), images.get(strut.to)) else panic("both")
      model.add_strut(Strut { from, to, piece: strut.piece })
    }
  }
}

test "a stretched row is the same as one that's built a copy at a time" (
  steps: List<Edit>,
  step: Piece,
  strides: [u8; 3],
  copies: u8,
) {
  // Struts whose balls are a few steps from others make the copies overlap.
  var model = built(steps.first_items(10))
  for index, stride in strides {
    start = step.vector().scaled(Golden(Int(stride % 5), 0))
    _ = add_seated(edit model, start.to_point(), [step, piece("r1+1"), piece("r1+1")][index])
  }

  var plain = copy model
  (mark, before) = (model.mark(), contents(model))
  repeat_along(edit model, step, 1 + Int(copies % 14))
  plain_repeat_along(edit plain, step, 1 + Int(copies % 14))
  expect contents(model) == contents(plain)
  model.rewind(mark)
  expect contents(model) == before
}

test "a row is the same as the plain way's, even if its shape is too long to try every overlap" (
  steps: List<Edit>,
) {
  var model = built(steps.first_items(4))
  for start in ["0 0 0", "6 0 0", "150 1 0"] {
    _ = add_seated(edit model, point(start), piece("r1+1"))
  }

  var plain = copy model
  copies = each(66, 90)
  repeat_along(edit model, piece("b1+1"), copies)
  plain_repeat_along(edit plain, piece("b1+1"), copies)
  expect contents(model) == contents(plain)
}

test "a row may go past what 16 bits can hold" {
  var model = Sculpture.new()
  _ = add_seated(edit model, point(each("32750 0 0", "32790 0 0", "-32780 0 0")), piece("y1+1"))
  var plain = copy model
  repeat_along(edit model, piece("b1+1"), 20)
  plain_repeat_along(edit plain, piece("b1+1"), 20)
  expect contents(model) == contents(plain)
}

test "a copy's strut may join two balls that were there before, and undoing it takes that away" {
  var model = Sculpture.new()
  _ = add_seated(edit model, space.origin, piece("b1+2"))
  for place in ["2 0 0", "2 2 0"] { _ = model.place_ball(point(place)) }
  (mark, before) = (model.mark(), contents(model))
  repeat_along(edit model, piece("b1+1"), each(1, 9))
  expect model.struts().has(Strut { from: 3, to: 4, piece: piece("b1+2") })
  model.rewind(mark)
  expect contents(model) == before
}

test "a row is refused, before it's begun, just if the plain way would make too much" (
  steps: List<Edit>,
  step: Piece,
  later_steps: List<Edit>,
  counts: [u8; 2],
) {
  // Part of a row, with holes in it, overlaps its own copies in balls, struts and gaps alike.
  var model = built(steps.first_items(6))
  _ = model.place_ball(space.origin)
  repeat_along(edit model, step, 1 + Int(counts[0] % 6))
  for later in later_steps.first_items(6) { apply(edit model, later) }
  if model.ball_count() == 0 { return }

  (way, copies) = (each(step, step.reversed()), 1 + Int(counts[1] % 9))
  var plain = copy model
  plain_repeat_along(edit plain, way, copies)
  before = contents(model)
  expect repeat_along(edit model, way, copies, plain.size() - 1) fails TooLarge {}
  expect contents(model) == before
  repeat_along(edit model, way, copies, plain.size())
  expect contents(model) == contents(plain)
}

test "a symmetry stops at the first ball or strut that's too many" {
  var model = ring("b2+1 b1+2 b1-1 b1-2")
  allowed = each(8..40)
  expect repeat(edit model, :full, space.origin, allowed) fails TooLarge {}
  expect model.size() == allowed + 1
}
