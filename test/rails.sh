#!/bin/sh
# The time of a check on a row of copies has to follow its length, whichever way it points. Each run
# of the built program, $PROGRAM, takes a few seconds at most, and the time limit is there to catch
# work that has become quadratic.
. "$(dirname "$0")/helpers.sh"
time_limit=40

# A rail along x, with a crossbar over each strut, is of nearly the largest size.
run 0 'ball 0 0 0; strut 1 b1+1; ball 1 -1 0; strut 3 b1+2; repeat along b1+1 1999998; check
  remove 3; check'
tail -n +5 out > replies
cmp replies - <<'END'
Repeated, making 5,999,998 balls and 3,999,998 struts.
5,999,998 balls and 3,999,998 struts in 2,000,000 parts, with 0 independent loops.
CLOSED: every strut lands exactly, so every loop closes.
Warning: struts that cross: 1999999
  b1+1 from 1 to 2 crosses b1+2 from 3 to 4
  b1+1 from 2 to 5 crosses b1+2 from 6 to 7
  b1+1 from 5 to 8 crosses b1+2 from 9 to 10
  b1+1 from 8 to 11 crosses b1+2 from 12 to 13
  b1+1 from 11 to 14 crosses b1+2 from 15 to 16
  and 1999994 more, too many to list
Removed, leaving 5,999,997 balls and 3,999,997 struts.
5,999,997 balls and 3,999,997 struts in 2,000,000 parts, with 0 independent loops.
CLOSED: every strut lands exactly, so every loop closes.
Warning: struts that cross: 1999998
  b1+1 from 2 to 5 crosses b1+2 from 6 to 7
  b1+1 from 5 to 8 crosses b1+2 from 9 to 10
  b1+1 from 8 to 11 crosses b1+2 from 12 to 13
  b1+1 from 11 to 14 crosses b1+2 from 15 to 16
  b1+1 from 14 to 17 crosses b1+2 from 18 to 19
  and 1999993 more, too many to list
END

# A shorter one has few enough crossings to list.
time_limit=20
run 0 'ball 0 0 0; strut 1 b1+1; ball 1 -1 0; strut 3 b1+2; repeat along b1+1 900000; check
  remove 3; check'
sed 1,5d out | grep -v -e ' crosses ' -e '^CLOSED' > replies
cmp replies - <<'END'
2,700,004 balls and 1,800,002 struts in 900,002 parts, with 0 independent loops.
Warning: struts that cross: 900001
  and 899996 more, which `check all` lists
Removed, leaving 2,700,003 balls and 1,800,001 struts.
2,700,003 balls and 1,800,001 struts in 900,002 parts, with 0 independent loops.
Warning: struts that cross: 900000
  and 899995 more, which `check all` lists
END

# Prints the commands for a rail along the strut $1$2, with a million crossbars along $3$4.
rail() {
  echo "ball 0 0 0; strut 1 ${1}4$2; strut 1 ${1}1$2 ${3}1-$4; remove 3; strut 4 ${3}2+$4"
  echo "repeat along ${1}4$2 999999"
}

expect_counts() {
  counts=$(sed -n 's/^Warning: struts that cross: //p' out | xargs)
  [ "$counts" = "$1" ] || fail "expected $1 crossings: $(head -n 30 out)"
}

# The rail runs along each axis in turn, with its crossbars along the next. Each takes a second.
color=r
step=+6
for next in b:15 y:10 r:6; do
  for axis in $(seq "${next#*:}"); do
    run 0 "$(rail "$color" "$step" "${next%:*}" "$axis"); check"
    expect_counts 1000000
    color=${next%:*}
    step=$([ $((axis % 2)) = 0 ] && echo "+$axis" || echo "-$axis")
  done
done

# The full list, and a check that knows nothing of how the rail was made, have ways of their own.
time_limit=40
run 0 "$(rail y -2 r 3); check all; save rail; load rail; check"
expect_counts '1000000 1000000'
