#!/bin/sh
# Tests the largest size with the built program, $PROGRAM. Each run takes some seconds at most.
. "$(dirname "$0")/helpers.sh"
time_limit=60

too_large='too large: a sculpture can have up to 10,000,000 balls and struts in all'

# Runs the commands in $1, and expects the last to be refused for the reason in $2. If there's a $3,
# it's all that the earlier ones should print.
expect_refused() {
  lines "$1" > in
  (run_input 2 in) || fail "that was from: $1"
  expect_text err "line $(grep -c '' in): $2"
  [ $# = 2 ] || [ "$(cat out)" = "$3" ] || fail "$1: printed $(cat out)"
}

# The largest size is itself allowed, and so are commands that add nothing to it.
expect_refused 'ball 0 0 0; strut 1 b1+1; repeat along b1+1 4999998; ball 0 2 0; ball 0 0 0 as hub
strut hub b1+1; strut hub b1+2' "$too_large" 'Ball 1 is at (0, 0, 0).
b1+1 from 1 to 2 ends in a new ball at (2, 0, 0).
Repeated, making 5,000,000 balls and 4,999,999 struts.
Ball 5000001 is at (0, 2, 0).
Ball hub is already at (0, 0, 0).
b1+1 from hub to 2 is already there.'

# A move adds nothing, so it's allowed at the largest size.
expect_refused 'ball 0 0 0; strut 1 b1+1; repeat along b1+1 4999998; ball 0 2 0; move 2 2 2 0
move 2 2 0 0; ball 2 2 0' "$too_large" 'Ball 1 is at (0, 0, 0).
b1+1 from 1 to 2 ends in a new ball at (2, 0, 0).
Repeated, making 5,000,000 balls and 4,999,999 struts.
Ball 5000001 is at (0, 2, 0).
Moved 2 to (2, 2, 0). Struts that land: 0 of 2.
Moved 2 to (2, 0, 0). Struts that land: 2 of 2.'

# Copies that coincide count once.
expect_refused 'ball 0 0 0; strut 1 b1+1; repeat along b1+1 50000; repeat along b1+1 50000
repeat along b1+1 4899998; undo; repeat along b1+1 4899999' "$too_large" 'Ball 1 is at (0, 0, 0).
b1+1 from 1 to 2 ends in a new ball at (2, 0, 0).
Repeated, making 50,002 balls and 50,001 struts.
Repeated, making 100,002 balls and 100,001 struts.
Repeated, making 5,000,000 balls and 4,999,999 struts.
Undone, leaving 100,002 balls and 100,001 struts.'

expect_refused 'sample hyperdodecahedron; repeat along b4+1 100; repeat along b4+2 100
repeat inversion' "$too_large" 'Starting from 330 balls and 620 struts.
Repeated, making 27,730 balls and 62,620 struts.
Repeated, making 2,275,130 balls and 6,324,620 struts.'

# These would use up the machine's memory, so they come after the cases that can't.
expect_refused 'ball 0 0 0; repeat along b1+1 400000000000' "$too_large" 'Ball 1 is at (0, 0, 0).'
expect_refused 'sample hyperdodecahedron; repeat along b4+1 1000; repeat along b4+2 1000' "$too_large"
expect_refused 'ball 0 0 0; repeat along b1+1 500000000001' overflow

# A gap counts as a strut.
expect_refused 'ball 0 0 0; ball 0 5 0; strut 1 b1+2 to 2; repeat along b1+1 3333333' "$too_large"

# The copies of this wide sculpture could overlap, for all that its bounds say, but none does.
expect_refused 'ball 0 0 0; repeat along b1+2 9999000; ball 1000000 1 0; repeat along b1+1 1000' \
  "$too_large"

# A larger file can be used in any way that adds nothing.
awk 'BEGIN {
  printf "{\"balls\":["
  for (x = 0; x <= 10000000; x++) printf "%s{\"x\":[%d,0],\"y\":[0,0],\"z\":[0,0]}", x ? "," : "", x
  print "],\"struts\":[{\"from\":1,\"to\":3,\"strut\":\"b1+1\"}]}"
}' > old.struts
expect_refused 'load old; ball 0 0 0 as hub; strut 1 b1+1; join 1 3; repeat mirror b2; check
remove 2; undo; remove 2; save old; ball 1 0 0' "$too_large" \
  'Starting from 10,000,001 balls and 1 strut.
Ball hub is already at (0, 0, 0).
b1+1 from hub to 3 is already there.
b1+1 from hub to 3 is already there.
Nothing changed: every copy is already there.
10,000,001 balls and 1 strut in 10,000,000 parts, with 0 independent loops.
CLOSED: every strut lands exactly, so every loop closes.
Warning: struts that run through a ball: 1
  b1+1 from hub to 3 runs through 2
Removed, leaving 10,000,000 balls and 1 strut.
Undone, leaving 10,000,001 balls and 1 strut.
Removed, leaving 10,000,000 balls and 1 strut.
Saved 10,000,000 balls and 1 strut in old.struts.'
rm old.struts
