import ./helpers { add_seated, piece, point, ring, thicket }
import ./sculpture { Sculpture }
import ./symmetry

const every_one = 1_000_000

// The plain versions try every pair, in floats, which are good enough for small coordinates.
const tolerance = 1e-9

fn is_inside(fraction: F64) -> Bool { tolerance < fraction < 1.0 - tolerance }

fn plain_cross(model: Sculpture, a: Strut, b: Strut) -> Bool {
  (u, v) = (a.piece.vector().to_floats(), b.piece.vector().to_floats())
  apart = model.point(b.from).minus(model.point(a.from)).to_floats()
  normal = u.cross(v)
  normal.length() > tolerance
    and apart.dot(normal).abs() < tolerance
    and is_inside(apart.cross(v).dot(normal) / normal.length_squared())
    and is_inside(apart.cross(u).dot(normal) / normal.length_squared())
}

fn plain_pierces(model: Sculpture, strut: Strut, ball: Ball) -> Bool {
  u = strut.piece.vector().to_floats()
  apart = model.point(ball).minus(model.point(strut.from)).to_floats()
  apart.cross(u).length() < tolerance and is_inside(apart.dot(u) / u.length_squared())
}

test "the full lists have the crossings and piercings that trying every pair finds" {
  model = thicket(each(0..6), each(false, true))
  struts = model.struts()
  var crossed = Set<Crossing>(), pierced = Set<Piercing>()
  for first in struts {
    for second in struts {
      if first.piece.axis < second.piece.axis and plain_cross(model, first, second) {
        crossed.add(Crossing { first, second })
      }
    }

    for ball in model.balls() {
      if plain_pierces(model, first, ball) { pierced.add(Piercing { strut: first, ball }) }
    }
  }

  expect crossed.size > 3 and pierced.size > 3
  expect Set.of(crossings(model.frame, every_one).examples) == crossed
  expect Set.of(piercings(model.frame, every_one).examples) == pierced
  expect (crossings(model.frame, 3).count, crossings(model.frame, 3).examples.size)
    == (crossed.size, 3)
  expect (piercings(model.frame, 3).count, piercings(model.frame, 3).examples.size)
    == (pierced.size, 3)
}

test "struts that only share balls don't cross" {
  var model = ring("b1+1 b1+2 b1-1 b1-2")
  symmetry.repeat_along(edit model, piece("b1+1"), 3)
  expect crossings(model.frame, 1).count == 0 and piercings(model.frame, 1).count == 0
}

test "passing a trillionth away isn't crossing" {
  (height, count) = each(("0", 1), ("591286729879-365435296162phi", 0))
  var model = Sculpture.new()
  _ = add_seated(edit model, point("-1 0 0"), piece("b1+1"))
  _ = add_seated(edit model, point("0 -1 {height}"), piece("b1+2"))
  expect crossings(model.frame, 1).count == count
}

test "nothing overflows in the corners of space" {
  var model = Sculpture.new()
  for corner in ["999999999990+999999999990phi", "-999999999990+999999999990phi"] {
    start = point("{corner} {corner} {corner}")
    for strut in kit.pieces {
      _ = add_seated(edit model, start, strut)
      _ = add_seated(edit model, start.negated().to_point(), strut)
    }
  }

  // On each of the 62 rays from 4 hubs, the sizes overlap in 6 ways.
  expect crossings(model.frame, 1).count == 0 and piercings(model.frame, 1).count == 4 * 62 * 6
}
