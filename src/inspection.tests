import ./helpers { add_seated, piece, point, ring }
import ./sculpture { Strut }

fn report_on(model: Sculpture, is_full: Bool) -> Inspection {
  var found = Survey(model.frame)
  inspect(model, edit found, is_full)
}

test "a square closes" {
  expect report_on(ring("b1+1 b1+2 b1-1 b1-2"), false).text == """
    4 balls and 4 struts in 1 part, with 1 independent loop.
    CLOSED: every strut lands exactly, so every loop closes.

    """
}

test "a gap is shown with its loop" {
  expect report_on(ring("b2+1 b1+2 b1-1 b1-2"), false).text == """
    4 balls and 4 struts in 1 part, with 1 independent loop.
    OPEN: 1 strut misses its ball.
      b1-2 from 4 to 1 misses by (2-2phi, 0, 0), about 1.24
        in the loop of 4 struts through 1 2 3 4

    """
  expect report_on(ring("b1+1 ".repeat(20)), false).text
    .contains("in the loop of 20 struts through 1 2 3 4 5 6 ... 15 16 17 18 19 20\n")
}

test "a brief report counts the gaps that it leaves out" {
  var model = Sculpture.new()
  from = model.place_ball(point("0 0 0"))
  for i in 1..=7 {
    model.add_strut(Strut {
      from,
      to: model.place_ball(point("0 0 {10 * i}")),
      piece: piece("b1+1"),
    })
  }

  brief = report_on(model, false).text
  expect brief.count("misses by") == 5 and brief.contains("and 2 more, which `check all` lists")
  expect brief.contains("no seated struts link those balls")
  expect report_on(model, true).text.count("misses by") == 7
}

test "crossings are warnings, and the sculpture still closes" {
  var model = Sculpture.new()
  _ = add_seated(edit model, point("-1 0 0"), piece("b1+1"))
  _ = add_seated(edit model, point("0 -1 0"), piece("b2+2"))
  _ = model.place_ball(point("0 1 0"))
  expect report_on(model, false).text == """
    5 balls and 2 struts in 3 parts, with 0 independent loops.
    CLOSED: every strut lands exactly, so every loop closes.
    Warning: struts that cross: 1
      b1+1 from 1 to 2 crosses b2+2 from 3 to 4
    Warning: struts that run through a ball: 1
      b2+2 from 3 to 4 runs through 5

    """
}

test "two balls that nearly coincide are shown with their exact distance" {
  var model = Sculpture.new()
  for x in ["0", "1597-987phi", "-1+phi"] { _ = model.place_ball(point("{x} 0 0")) }
  expect report_on(model, false).text.ends_with("""
    Warning: balls that nearly coincide: 1
      ball 2 misses ball 1 by (-1597+987phi, 0, 0), about 0.000453

    """)
}
