import ./first_clashes
import ./golden { Golden }
import ./helpers { add_seated, piece, point, thicket }
import ./kit
import ./sculpture { Sculpture }
import ./space { Vector }

fn expect_same_as_listing(model: Sculpture) {
  counts = count(model.frame)
  (crossed, pierced) = (crossings.crossings(model.frame, 5), crossings.piercings(model.frame, 5))
  expect (counts.crossings, counts.piercings) == (crossed.count, pierced.count)
  expect first_clashes.first_crossings(model.frame, counts, 5) == crossed.examples
  expect first_clashes.first_piercings(model.frame, counts.pierced, 5) == pierced.examples
}

test "the quick counts match the full lists, whether or not the sculpture is spread out" {
  var model = thicket(each(0..4), each(false, true))
  _ = model.place_ball(
    point(each("1 0 0", "500000+500000phi 0 0", "1000000+1000000phi 0 0", "0 2000000phi 0"))
  )
  expect_same_as_listing(model)
}

// These are the powers of 1/phi that come closest to zero within the limit on spread, and the
// next ones, which are counted the other way.
test "a strut that stops just short of another, or just past it, is told from one that touches" {
  (tiny, crossings_past, is_quick) = each(
    ("0", 0, true),
    ("514229-317811phi", 1, true),
    ("-514229+317811phi", 0, true),
    ("-832040+514229phi", 1, false),
    ("832040-514229phi", 0, false),
  )
  var model = Sculpture.new()
  _ = add_seated(edit model, point("-1 0 0"), piece("b1+1"))
  _ = add_seated(edit model, point("0 {tiny} 0"), piece(each("b1-2", "r1-5", "y1-9")))
  expect (Layout.of(model.frame) is not none) == is_quick
  expect count(model.frame).crossings == crossings_past
  expect_same_as_listing(model)
}

// Rounding is worst far from the middle of the sculpture, which another ball pulls away from here.
test "a near touch is told from a crossing at the limit on spread, in a plane that faces any way" {
  set_time_limit(120s)
  edge = planes.max_spread - 20
  corner = Vector.of_parts([edge, edge, edge, edge, edge, edge])
  for family in planes.families {
    axes = planes.list_axes(family.axes)
    first = kit.Piece { size: 4, axis: axes[0], is_backward: false }
    second = kit.Piece { size: 4, axis: axes[1], is_backward: false }

    // The second strut begins on the first, or a few hundred-thousandths to one side of it.
    for (tiny, crossings_past) in [
      (Golden(0, 0), 0),
      (Golden(75_025, -46_368), 0),
      (Golden(-75_025, 46_368), 1),
    ] {
      start = kit.axes[axes[0]].unit.plus(kit.axes[axes[1]].unit.scaled(tiny))
      var shift = [0; 6]
      for i, part in start.parts() { shift[i] = edge - max(part, 0) }
      var model = Sculpture.new()
      _ = model.place_ball(space.origin)
      _ = model.place_ball(corner.to_point())
      _ = add_seated(edit model, Vector.of_parts(shift).to_point(), first)
      _ = add_seated(edit model, Vector.of_parts(shift).plus(start).to_point(), second)
      expect Layout.of(model.frame) is not none and count(model.frame).crossings == crossings_past
    }
  }
}

test "a plane that's too crowded for the quick count is still counted" {
  set_time_limit(120s)
  var model = Sculpture.new()
  for n in 0..1200 {
    fraction = Golden(-(F64(n) * golden.phi_as_float).floor().to_int_clamped(0, 9999), n)
    _ = add_seated(edit model, Vector(golden.zero, fraction, golden.zero), piece("b4+1"))
    _ = add_seated(edit model, Vector(fraction, golden.zero, golden.zero), piece("b4+2"))
  }

  sorted = Layout.of(model.frame) else panic("it's small")
  var counter = PlaneCounter()
  expect counter.count(sorted, planes.families[0]) is none
  expect count(model.frame).crossings == 1199 * 1199
}
