#!/bin/sh
# Runs the built program, $PROGRAM, on the sizes that SPEC.md speaks of. Each run takes a second at
# most, and the time limit is there to catch work that has become quadratic.
. "$(dirname "$0")/helpers.sh"
time_limit=40

# Runs the commands on standard input, and checks that the output has each of the arguments.
expect_output() {
  run_input 0
  expect_text out "$@"
}

# A cubic frame has 33 * 33 * 33 corners, with three struts from each.
expect_output '107,811 struts in 1 part' 'CLOSED' <<'END'
ball 0 0 0
strut 1 b1+1
strut 1 b1+2
strut 1 b1+3
repeat along b1+1 32
repeat along b1+2 32
repeat along b1+3 32
check
save frame
load frame
save again
view
draw frame
END
cmp frame.struts again.struts

# One wrong strut among them is found.
expect_output 'OPEN: 1 strut misses' 'misses by (2-2phi, 0, 0)' 'in the loop of 4 struts' <<'END'
load frame
remove 1 2
strut 1 b2+1 to 2
check
undo
check
END

# A ball in the middle goes to the edge of space and back, which leaves the frame as it was.
expect_output 'land: 0 of 6' 'OPEN: 6 struts miss' 'land: 6 of 6' 'CLOSED' <<'END'
load frame
ball 32 32 32 as middle
check
move middle 1000000000000 0 -1000000000000phi
check
move middle 32 32 32
check
move 1 1 1 1
undo
save moved
END
sed 's/,"name":"middle"//' moved.struts | cmp - frame.struts

# A hundred thousand struts are meant for one ball.
awk 'BEGIN {
  print "ball 0 0 0"
  for (x = 0; x < 100000; x++) print "ball " x " 5 0\nstrut " x + 2 " b1+2 to 1"
  print "move 1 0 7 0\nmove 1 1 7 0\nundo\ncheck\nclear\ncheck"
}' | expect_output '(1, 7, 0). Struts that land: 1 of 100000' 'OPEN: 99,999 struts miss'

# Every strut lies in one plane, and the rungs all overlap along it.
expect_output '120,004 struts' 'CLOSED' <<'END'
ball 0 0 0
strut 1 b1+1 b1+2 b1-1 b1-2
repeat along b1+2 40000
check
END

# A long row is made twice as long, so each copy is nearly all on top of the last.
expect_output '100,002 balls and 100,001 struts in 1 part' 'CLOSED' <<'END'
ball 0 0 0
strut 1 b1+1
repeat along b1+1 50000
repeat along b1+1 50000
check
END

# These struts are crowded into a small space, where millions of pairs cross.
{
  echo 'ball 0 0 0'
  for first in b4+1 b3+1 b2+1 b1+1 y4+1 y3+1 y2+1 y1+1 r4+1 r3+1 r2+1 r1+1; do
    for size in 1 2 3 4; do
      for axis in 1 2 3 4 5 6 7 8 9 10 11 12 13 14 15; do
        echo "strut 1 $first b$size+$axis b$size-1"
        echo "strut 1 $first b$size-$axis y$size+2"
      done
    done
  done
  printf 'repeat full\ncheck\n'
} | expect_output 'CLOSED' 'Warning: struts that cross'

# The largest limit, with a bridge that needs all of it, and then with none to find.
expect_output 'The shortest bridge has 16 struts' 'no bridge within the limit of 16' <<'END'
ball 0 0 0
ball 32+64phi 0 0
bridge 1 2 16
ball 32+64phi 2 0
bridge 1 3 16
END

# A million struts, in copies that overlap a little and then a lot. The sums are those of what the
# program printed and saved before it was tuned, when it checked everything afresh each time,
# apart from the words "too many to list".
expect_sums() {
  expect_output <<END
sample hyperdodecahedron
repeat along $1+1 40
repeat along $1+2 40
strut 500 $1+1 r4+2
check
remove 468
strut 9 y1+1 to 300000
check
save tiles
load tiles
check
undo
undo
check
END
  sums="$(cksum < out) $(cksum < tiles.struts)"
  [ "$sums" = "$2" ] || fail "steps of $1: got the sums $sums, from: $(cat out)"
}

expect_sums b4 '2724214143 4134 180984066 58443471'
expect_sums b1 '3104489385 5478 2574094723 64292027'
