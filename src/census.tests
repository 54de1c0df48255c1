import ./golden { Golden }
import ./helpers { add_seated, piece, point, thicket }
import ./sculpture { Sculpture }
import ./space { Vector }

fn expect_same_as_listing(model: Sculpture) {
  tally = count(model.frame)
  (crossed, pierced) = (crossings.crossings(model.frame, 5), crossings.piercings(model.frame, 5))
  expect (tally.crossings, tally.piercings) == (crossed.count, pierced.count)
  expect crossings.first_crossings(model.frame, tally, 5) == crossed.examples
  expect crossings.first_piercings(model.frame, tally.pierced, 5) == pierced.examples
}

test "it counts what listing them does, whether or not the sculpture is spread out" {
  var model = thicket(each(0..4), each(false, true))
  _ = model.place_ball(point(each("1 0 0", "1000000+1000000phi 0 0", "0 2000000phi 0")))
  expect_same_as_listing(model)
}

// These are the powers of 1/phi that come closest to zero within the limit on spread.
test "a strut that stops just short of another, or just past it, is told from one that touches" {
  (tiny, crossings_past) = each(("0", 0), ("-832040+514229phi", 1), ("832040-514229phi", 0))
  var model = Sculpture.new()
  _ = add_seated(edit model, point("-1 0 0"), piece("b1+1"))
  _ = add_seated(edit model, point("0 {tiny} 0"), piece(each("b1-2", "r1-5", "y1-9")))
  expect Layout.of(model.frame) is not none and count(model.frame).crossings == crossings_past
  expect_same_as_listing(model)
}

test "a plane that's too crowded is counted the other way" {
  set_time_limit(120s)
  var model = Sculpture.new()
  for n in 0..1200 {
    fraction = Golden(-(F64(n) * golden.phi_as_float).floor().to_int_clamped(0, 9999), n)
    _ = add_seated(edit model, Vector(golden.zero, fraction, golden.zero), piece("b4+1"))
    _ = add_seated(edit model, Vector(fraction, golden.zero, golden.zero), piece("b4+2"))
  }

  sorted = Layout.of(model.frame) else panic("it's small")
  var counter = PlaneCounter()
  expect counter.count(sorted, planes.families[0]) is none
  expect count(model.frame).crossings == 1199 * 1199
}
