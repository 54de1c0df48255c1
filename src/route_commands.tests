// Whole sessions with `route` and `connect`.
import random
import system { FakeDisk }
import ./command { Refusal }
import ./helpers { contents, reply_to, run, transcript }
import ./replies
import ./session { Session }

with Fs, Disk, FileInfo, FileControl = FakeDisk.new()

test "a route doesn't double back, and a second connect builds a second one" {
  script = """
    tally; ball 0 0 0 as a; ball -2+2phi 0 0 as b; bridge a b; route a b; route b a
    connect a b; connect a b; check; tally; undo; ball 1 0 0 as c; route a c; route a b 7
    """
  expect transcript(script) == """
    0 balls and 0 struts.
    Ball a is at (0, 0, 0).
    Ball b is at (-2+2phi, 0, 0).
    From a to b is (-2+2phi, 0, 0), about 1.24.
    The shortest bridge has 2 struts:
      strut a b2+1 b1-1 to b
    From a to b is (-2+2phi, 0, 0), about 1.24.
    The shortest route has 2 struts:
      strut a b1+8 b1+11 to b
    From b to a is (2-2phi, 0, 0), about 1.24.
    The shortest route has 2 struts:
      strut b b1-8 b1-11 to a
    b1+8 from a to 3 ends in a new ball at (-1+phi, phi, 1).
    b1+11 from 3 to b lands exactly.
    b1+9 from a to 4 ends in a new ball at (-1+phi, phi, -1).
    b1+10 from 4 to b lands exactly.
    4 balls and 4 struts in 1 part, with 1 independent loop.
    CLOSED: every strut lands exactly, so every loop closes.
    4 balls and 4 struts.
      blue1 4
    Undone, leaving 3 balls and 2 struts.
    Ball c is at (1, 0, 0).
    From a to c is (1, 0, 0), about 1.00.
    There's no bridge of any length: struts never add up to that.
    refused: a search limit is from 1 to 6 struts

    """
}

test "a strut that crosses is in the way, and one that misses isn't" {
  script = """
    ball 0 0 0 as a; ball 2 0 0 as b; ball 1 -1 0 as p; strut p b1+2 as q; route a b 1
    route a b; route a b using yellow red2; remove p q; strut p b2+2 to q; route a b; tally
    route a b using green
    """
  expect transcript(script) == """
    Ball a is at (0, 0, 0).
    Ball b is at (2, 0, 0).
    Ball p is at (1, -1, 0).
    b1+2 from p to q ends in a new ball at (1, 1, 0).
    From a to b is (2, 0, 0), about 2.00.
    There's no route within the limit of 1 strut.
    From a to b is (2, 0, 0), about 2.00.
    The shortest route has 2 struts:
      strut a b1+12 b1+15 to b
    From a to b is (2, 0, 0), about 2.00.
    The shortest route has 2 struts:
      strut a y1+1 y1+4 to b
    Removed, leaving 4 balls and 0 struts.
    b2+2 from p to q misses by (0, 2-2phi, 0), about 1.24.
    From a to b is (2, 0, 0), about 2.00.
    The shortest route has 1 strut:
      strut a b1+1 to b
    4 balls and 1 strut.
      blue2 1
    refused: `green` isn't a kind: a kind is a color and a size, from blue1 to red4, or a color alone for all its sizes

    """
}

test "a route may be limited to some kinds" {
  script = """
    sample spire; tally; remove knee peak; route knee peak; route knee peak using yellow red
    connect knee peak using blue2 red1 red2 yellow3; tally; check
    """
  expect transcript(script) == """
    Starting from 15 balls and 29 struts.
    15 balls and 29 struts.
      blue2 10
      yellow3 5
      red1 4
      red2 10
    Removed, leaving 15 balls and 28 struts.
    From knee to peak is (4, -2+2phi, 0), about 4.19.
    The shortest route has 3 struts:
      strut knee b1+1 b1+12 b1+13 to peak
    From knee to peak is (4, -2+2phi, 0), about 4.19.
    The shortest route has 4 struts:
      strut knee y1+3 r1+5 r1+5 y1+4 to peak
    r1-1 from knee to 16 ends in a new ball at (0, 1+2phi, -phi).
    r1+5 from 16 to 17 ends in a new ball at (1, 1+3phi, -phi).
    r1+5 from 17 to 18 ends in a new ball at (2, 1+4phi, -phi).
    r1+5 from 18 to 19 ends in a new ball at (3, 1+5phi, -phi).
    b2+10 from 19 to peak lands exactly.
    19 balls and 33 struts.
      blue2 11
      yellow3 4
      red1 8
      red2 10
    19 balls and 33 struts in 1 part, with 15 independent loops.
    OPEN: 4 struts miss their balls.
      y3+2 from 9 to peak misses by (3-2phi, -2+phi, 0), about 0.449
        in the loop of 7 struts through peak 19 18 17 16 knee 9
      y3+6 from 11 to peak misses by (3-2phi, -2+phi, 0), about 0.449
        in the loop of 7 struts through peak 4 3 2 hub 10 11
      y3+5 from 13 to peak misses by (3-2phi, -2+phi, 0), about 0.449
        in the loop of 7 struts through peak 4 3 2 hub 12 13
      y3+1 from 15 to peak misses by (3-2phi, -2+phi, 0), about 0.449
        in the loop of 7 struts through peak 19 18 17 16 knee 15

    """
}

test "a route leaves out the struts that are there already" {
  script = """
    sample dodecahedron; route 1 2; route 1 20; route 1 20 using blue1; route 1 20 using red
    connect 1 20 2 using blue1
    """
  expect transcript(script) == """
    Starting from 20 balls and 30 struts.
    From 1 to 2 is (0, 0, -2), about 2.00.
    The shortest route has 2 struts:
      strut 1 b1-8 b1+9 to 2
    From 1 to 20 is (-1-phi, -2-phi, -1), about 4.58.
    The shortest route has 2 struts:
      strut 1 b1-2 b2-4 to 20
    From 1 to 20 is (-1-phi, -2-phi, -1), about 4.58.
    The shortest route has 3 struts:
      strut 1 b1-2 b1-1 b1-8 to 20
    From 1 to 20 is (-1-phi, -2-phi, -1), about 4.58.
    The shortest route has 3 struts:
      strut 1 r1-2 r2-4 r3-1 to 20
    refused: there's no route within the limit of 2 struts

    """
}

test "a route keeps away from other balls, and within the edge of space" {
  script = """
    ball 0 0 0 as a; ball 0 2 2 as b; route a b using blue1; ball 0 2 -2+phi as close
    route a b using blue1; clear; ball 1000000000000 0 0 as a
    ball 1000000000000 -2+2phi 0 as b; route a b
    """
  expect transcript(script) == """
    Ball a is at (0, 0, 0).
    Ball b is at (0, 2, 2).
    From a to b is (0, 2, 2), about 2.83.
    The shortest route has 2 struts:
      strut a b1+2 b1+3 to b
    Ball close is at (0, 2, -2+phi).
    From a to b is (0, 2, 2), about 2.83.
    The shortest route has 2 struts:
      strut a b1+3 b1+2 to b
    Starting from 0 balls and 0 struts.
    Ball a is at (1000000000000, 0, 0).
    Ball b is at (1000000000000, -2+2phi, 0).
    From a to b is (0, -2+2phi, 0), about 1.24.
    The shortest route has 2 struts:
      strut a b1-14 b1+12 to b

    """
}

test "there's no route to or from a ball whose holes are all taken" {
  set_time_limit(120s)
  script = """
    ball 0 0 0 as hub; strut hub b1+1; strut hub y1+1; strut hub r1+1; repeat icosahedral
    ball 6 2 0 as far; tally; route far hub; route hub far; remove 2; connect far hub
    """
  expect transcript(script) == """
    Ball hub is at (0, 0, 0).
    b1+1 from hub to 2 ends in a new ball at (2, 0, 0).
    y1+1 from hub to 3 ends in a new ball at (1, 1, 1).
    r1+1 from hub to 4 ends in a new ball at (0, 1, phi).
    Repeated, making 63 balls and 62 struts.
    Ball far is at (6, 2, 0).
    64 balls and 62 struts.
      blue1 30
      yellow1 20
      red1 12
    From far to hub is (-6, -2, 0), about 6.32.
    There's no route within the limit of 6 struts.
    From hub to far is (6, 2, 0), about 6.32.
    There's no route within the limit of 6 struts.
    Removed, leaving 63 balls and 61 struts.
    b1-1 from far to 65 ends in a new ball at (4, 2, 0).
    b1-1 from 65 to 66 ends in a new ball at (2, 2, 0).
    b1-2 from 66 to 67 ends in a new ball at (2, 0, 0).
    b1-1 from 67 to hub lands exactly.

    """
}

test "routes are found among 100,000 struts" {
  set_time_limit(120s)
  script = """
    sample hyperdodecahedron; repeat along b4+1 12; repeat along b4+2 12; tally; route 20 21
    route 20 100; route 50 300 using blue3 red2 red3 yellow3
    """
  expect transcript(script) == """
    Starting from 330 balls and 620 struts.
    Repeated, making 3,618 balls and 8,060 struts.
    Repeated, making 38,874 balls and 104,780 struts.
    38,874 balls and 104,780 struts.
      blue3 30,420
      yellow3 33,800
      red2 20,280
      red3 20,280
    From 20 to 21 is (0, 1+2phi, 2+3phi), about 8.06.
    The shortest route has 2 struts:
      strut 20 b3+8 y3-8 to 21
    From 20 to 100 is (8+13phi, -3-5phi, 4+6phi), about 33.97.
    The shortest route has 5 struts:
      strut 20 b4+6 r4+3 r3+3 b3+6 b4+6 to 100
    From 50 to 300 is (0, -2-3phi, -3-5phi), about 13.04.
    The shortest route has 3 struts:
      strut 50 b3-8 y3+8 r3-1 to 300

    """
}

test "connect builds what route suggests, as one step that adds no warning" (seed: u32) {
  set_time_limit(120s)
  var rng = random.new(Int(seed)), toy = Session.new()
  run(edit toy, "sample {["spire", "pentagram", "starburst"][rng.below(3)]}")
  balls = toy.model().balls()
  for _ in 0..4 {
    (from, to) = (balls[rng.below(balls.size)], balls[rng.below(balls.size)])
    if from == to { continue }
    request = "{from} {to} 4{["", " using blue", " using red yellow2 red1"][rng.below(3)]}"
    (before, changes) = (contents(toy.model()), toy.history.steps.size)
    warnings = helpers.warning_count(toy.model())
    suggestion = run(edit toy, "route {request}")
    expect contents(toy.model()) == before
    line = suggestion.lines().get(2) else {
      expect run(edit toy, "connect {request}") fails Refusal { .. }
      continue
    }

    var typed = copy toy
    expect run(edit toy, "connect {request}") == run(edit typed, line)
    expect contents(toy.model()) == contents(typed.model())
      and toy.history.steps.size == changes + 1
    expect helpers.warning_count(toy.model()) == warnings
  }
}

test "a route's balls and offsets are refused as a bridge's are" {
  (start, balls) = ("ball 0 0 0; ball 1 0 0", each("1 1", "1 3", "3 4", "1 2"))
  expect reply_to("{start}; route {balls} using red") == reply_to("{start}; bridge {balls}")
  expect reply_to("{start}; connect {balls}") == reply_to("{start}; join {balls}")
}

test "kinds may overlap or repeat, and a ball may be named using" {
  ends = "ball 0 0 0 as a; ball 2 0 0 as using"
  expect reply_to("{ends}; route a using 6 using yellow1 yellow yellow red2")
    .ends_with("2 struts:\n  strut a y1+1 y1+4 to using\n")
  expect reply_to("{ends}; route using a").ends_with("1 strut:\n  strut using b1-1 to a\n")
  expect reply_to("{ends}; route a using using")
    == "refused: usage: route BALL BALL [LIMIT] [using KIND...]"
}

test "a route that would be too large is refused, and is still suggested" {
  var toy = Session(max_size: 4)
  run(edit toy, "ball 0 0 0; ball 4 0 0")
  expect run(edit toy, "route 1 2").ends_with("strut 1 b1+1 b1+1 to 2\n")
  expect run(edit toy, "connect 1 2") fails replies.too_large(4)
}
