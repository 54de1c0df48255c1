// Whole sessions with `move`.
import system { FakeDisk }
import ./helpers { run, transcript }
import ./session { Session }

with Fs, Disk, FileInfo, FileControl = FakeDisk.new()

test "struts that missed a ball land when it's moved to their tips" {
  script = """
    ball 0 0 0 as a; ball 2 2phi 0 as c; strut a b1+1 b1+2 to c; strut a b1+2 b1+1 to c
    move c 2 2 0; check; list
    """
  expect transcript(script) == """
    Ball a is at (0, 0, 0).
    Ball c is at (2, 2phi, 0).
    b1+1 from a to 3 ends in a new ball at (2, 0, 0).
    b1+2 from 3 to c misses by (0, -2+2phi, 0), about 1.24.
    b1+2 from a to 4 ends in a new ball at (0, 2, 0).
    b1+1 from 4 to c misses by (0, -2+2phi, 0), about 1.24.
    Moved c to (2, 2, 0). Struts that land: 2 of 2.
    4 balls and 4 struts in 1 part, with 1 independent loop.
    CLOSED: every strut lands exactly, so every loop closes.
    ball 1 (a) at (0, 0, 0)
    ball 2 (c) at (2, 2, 0)
    ball 3 at (2, 0, 0)
    ball 4 at (0, 2, 0)
    strut b1+1 from a to 3
    strut b1+2 from a to 4
    strut b1-2 from c to 3
    strut b1-1 from c to 4
    4 balls and 4 struts.

    """
}

test "struts that landed stay behind, and miss the ball" {
  script = """
    ball 0 0 0 as a; strut a b1+1 b1+2 as c; strut c b1-1 b1-2 to a; check; move 3 2 2 2; list
    check
    """
  expect transcript(script) == """
    Ball a is at (0, 0, 0).
    b1+1 from a to 2 ends in a new ball at (2, 0, 0).
    b1+2 from 2 to c ends in a new ball at (2, 2, 0).
    b1-1 from c to 4 ends in a new ball at (0, 2, 0).
    b1-2 from 4 to a lands exactly.
    4 balls and 4 struts in 1 part, with 1 independent loop.
    CLOSED: every strut lands exactly, so every loop closes.
    Moved c to (2, 2, 2). Struts that land: 0 of 2.
    ball 1 (a) at (0, 0, 0)
    ball 2 at (2, 0, 0)
    ball 3 (c) at (2, 2, 2)
    ball 4 at (0, 2, 0)
    strut b1+1 from a to 2
    strut b1+2 from a to 4
    strut b1+2 from 2 to c (misses)
    strut b1+1 from 4 to c (misses)
    4 balls and 4 struts.
    4 balls and 4 struts in 1 part, with 1 independent loop.
    OPEN: 2 struts miss their balls.
      b1+2 from 2 to c misses by (0, 0, 2), about 2.00
        no seated struts link those balls
      b1+1 from 4 to c misses by (0, 0, 2), about 2.00
        no seated struts link those balls

    """
}

test "a move is one step to undo, unless it goes nowhere, and moving back mends the struts" {
  script = """
    ball 0 0 0 as a; strut a b1+1 b1+2 as c; strut c b1-1 b1-2 to a; move a 0 0 -2
    move a 0 0 -2; undo; list; move 2 4 0 0; move 2 2 0 0; check
    """
  expect transcript(script) == """
    Ball a is at (0, 0, 0).
    b1+1 from a to 2 ends in a new ball at (2, 0, 0).
    b1+2 from 2 to c ends in a new ball at (2, 2, 0).
    b1-1 from c to 4 ends in a new ball at (0, 2, 0).
    b1-2 from 4 to a lands exactly.
    Moved a to (0, 0, -2). Struts that land: 0 of 2.
    Moved a to (0, 0, -2). Struts that land: 0 of 2.
    Undone, leaving 4 balls and 4 struts.
    ball 1 (a) at (0, 0, 0)
    ball 2 at (2, 0, 0)
    ball 3 (c) at (2, 2, 0)
    ball 4 at (0, 2, 0)
    strut b1+1 from a to 2
    strut b1+2 from a to 4
    strut b1+2 from 2 to c
    strut b1-1 from c to 4
    4 balls and 4 struts.
    Moved 2 to (4, 0, 0). Struts that land: 0 of 2.
    Moved 2 to (2, 0, 0). Struts that land: 2 of 2.
    4 balls and 4 struts in 1 part, with 1 independent loop.
    CLOSED: every strut lands exactly, so every loop closes.

    """
}

test "the spire's peak can be moved to its rafters" {
  script = "sample spire; move peak 1+2phi 2+3phi 0; remove 4 peak; check"
  expect transcript(script) == """
    Starting from 15 balls and 29 struts.
    Moved peak to (1+2phi, 2+3phi, 0). Struts that land: 5 of 6.
    Removed, leaving 15 balls and 28 struts.
    15 balls and 28 struts in 1 part, with 14 independent loops.
    CLOSED: every strut lands exactly, so every loop closes.

    """
}

test "the place that a ball has left is free, and a move is saved" {
  script = """
    ball 0 0 0 as a; ball 0 2 0 as b; move b 0 4 0; strut a b1+2 b1+2; move a 2 0 0; save frame
    clear; load frame; list
    """
  expect transcript(script) == """
    Ball a is at (0, 0, 0).
    Ball b is at (0, 2, 0).
    Moved b to (0, 4, 0). Struts that land: 0 of 0.
    b1+2 from a to 3 ends in a new ball at (0, 2, 0).
    b1+2 from 3 to b lands exactly.
    Moved a to (2, 0, 0). Struts that land: 0 of 1.
    Saved 3 balls and 2 struts in frame.struts.
    Starting from 0 balls and 0 struts.
    Starting from 3 balls and 2 struts.
    ball 1 (a) at (2, 0, 0)
    ball 2 (b) at (0, 4, 0)
    ball 3 at (0, 2, 0)
    strut b1-2 from b to 3
    strut b1-2 from 3 to a (misses)
    3 balls and 2 struts.

    """
}

test "two struts that come to be the same count once, and undo brings back both" {
  script = """
    ball 0 0 0 as a; ball 4 0 0 as b; strut a b1+1 to b; strut b b1-1 to a; strut b r1+1 to a
    move b 2 0 0; list; undo; tally
    """
  expect transcript(script) == """
    Ball a is at (0, 0, 0).
    Ball b is at (4, 0, 0).
    b1+1 from a to b misses by (2, 0, 0), about 2.00.
    b1-1 from b to a misses by (-2, 0, 0), about 2.00.
    r1+1 from b to a misses by (-4, -1, -phi), about 4.43.
    Moved b to (2, 0, 0). Struts that land: 1 of 2.
    ball 1 (a) at (0, 0, 0)
    ball 2 (b) at (2, 0, 0)
    strut b1+1 from a to b
    strut r1+1 from b to a (misses)
    2 balls and 2 struts.
    Undone, leaving 2 balls and 3 struts.
    2 balls and 3 struts.
      blue1 2
      red1 1

    """
}

test "a ball can be moved among a hundred thousand struts" {
  script = """
    ball 0 0 0; strut 1 b1+1; strut 1 b1+2; repeat along b1+1 249; repeat along b1+2 199; check
    move 1 0 0 2; check; undo; check
    """
  expect transcript(script) == """
    Ball 1 is at (0, 0, 0).
    b1+1 from 1 to 2 ends in a new ball at (2, 0, 0).
    b1+2 from 1 to 3 ends in a new ball at (0, 2, 0).
    Repeated, making 501 balls and 500 struts.
    Repeated, making 50,450 balls and 100,000 struts.
    50,450 balls and 100,000 struts in 1 part, with 49,551 independent loops.
    CLOSED: every strut lands exactly, so every loop closes.
    Moved 1 to (0, 0, 2). Struts that land: 0 of 2.
    50,450 balls and 100,000 struts in 1 part, with 49,551 independent loops.
    OPEN: 2 struts miss their balls.
      b1-1 from 2 to 1 misses by (0, 0, 2), about 2.00
        no seated struts link those balls
      b1-2 from 3 to 1 misses by (0, 0, 2), about 2.00
        no seated struts link those balls
    Undone, leaving 50,450 balls and 100,000 struts.
    50,450 balls and 100,000 struts in 1 part, with 49,551 independent loops.
    CLOSED: every strut lands exactly, so every loop closes.

    """
}

test "a ball can be moved to the edge of space, and no farther" {
  script = "ball 0 0 0 as a; move a 1000000000000 0 0; move a 1000000000001 0 0"
  expect transcript(script) == """
    Ball a is at (0, 0, 0).
    Moved a to (1000000000000, 0, 0). Struts that land: 0 of 0.
    refused: overflow: each part of a coordinate has to be within ±1,000,000,000,000

    """
}

test "a ball can't be moved onto another, but may be moved as near as you like" {
  script = """
    ball 0 0 0 as a; ball 2 0 0; strut a b1+1; move 2 0 0 0; move a 2 0 0; undo
    move a 591286729881-365435296162phi 0 0
    """
  expect transcript(script) == """
    Ball a is at (0, 0, 0).
    Ball 2 is at (2, 0, 0).
    b1+1 from a to 2 lands exactly.
    refused: ball a is already at (0, 0, 0)
    refused: ball 2 is already at (2, 0, 0)
    Undone, leaving 2 balls and 0 struts.
    Moved a to (591286729881-365435296162phi, 0, 0). Struts that land: 0 of 0.

    """
}

test "moving a ball to where it is counts its struts, and leaves them as they are" {
  start = "ball 0 0 0; strut 1 b1+1 b1+2; strut 2 r1+1 to 1; strut 3 y1+1 to 2"
  expect transcript("{start}; move 2 2 0 0")
    .ends_with("Moved 2 to (2, 0, 0). Struts that land: 2 of 4.\n")
  expect transcript("{start}; move 2 2 0 0; list").cut_text("of 4.\n").1
    == transcript("{start}; list").strip_prefix(transcript(start))
}

test "a strut lands only in the ball that it's meant for" {
  script = "ball 0 0 0; ball 9 0 0; ball 0 9 0; strut 1 b1+1 to 2; move 3 2 0 0; list"
  expect transcript(script).ends_with("""
    Moved 3 to (2, 0, 0). Struts that land: 0 of 0.
    ball 1 at (0, 0, 0)
    ball 2 at (9, 0, 0)
    ball 3 at (2, 0, 0)
    strut b1+1 from 1 to 2 (misses)
    3 balls and 1 strut.

    """)
}

test "a ball may carry a strut's tip past the edge of space" {
  script = """
    ball 0 0 0; ball 0 9 0; strut 1 b1+1 to 2; move 1 1000000000000 0 0; view; draw edge
    save edge; load edge; check
    """
  replies = transcript(script)
  expect not replies.contains("refused")
  expect replies.contains("b1+1 from 1 to 2 misses by (-1000000000002, 9, 0)")
}

test "a warning comes and goes as a ball moves" {
  start = "ball 0 0 0; strut 1 b2+1; ball 1 -1 0 as c; strut c b1+2; check"
  closed = "CLOSED: every strut lands exactly, so every loop closes.\n"
  crossed = "Warning: struts that cross: 1\n  b2+1 from 1 to 2 crosses b1+2 from c to 4\n"
  expect transcript(start).ends_with(closed + crossed)
  expect transcript("{start}; move c 2 0 0; check").ends_with("""
      b1-2 from 4 to c misses by (1, 1, 0), about 1.41
        no seated struts link those balls
    Warning: struts that run through a ball: 1
      b2+1 from 1 to 2 runs through c

    """)
  expect transcript("{start}; move c 2 0 0; check; move c 0 2-phi 0; check").ends_with("""
        no seated struts link those balls
    Warning: balls that nearly coincide: 1
      ball c misses ball 1 by (0, -2+phi, 0), about 0.382

    """)
  expect transcript("{start}; move c 2 0 0; check; move c 1 -1 0; check")
    .ends_with(closed + crossed)
}

// The first move puts ball 4 inside a strut, the second beside ball 1, and the last where it began.
test "a check says the same of a sculpture however its balls were moved" {
  set_time_limit(120s)
  var toy = Session.new()
  run(edit toy, "ball 0 0 0; strut 1 b2+1 b1+2; ball 1 -1 0; strut 4 b1+2; strut 3 b1-2 to 4")
  run(edit toy, each("check", "repeat along b1+3 2"))
  for _ in 0..4 {
    line = each(
      "move 4 2 0 0",
      "move 4 2-phi 0 0",
      "move 4 1 -1 0",
      "repeat along b1+3 3",
      "undo",
      "check",
    )
    _ = run(edit toy, line) catch _ { return }
  }

  expect run(edit toy, "check") == run(edit toy, "save same; load same; check")
}
