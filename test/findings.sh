#!/bin/sh
# Runs the built program, $PROGRAM, on sculptures that have a million findings or more.
set -eu

# A flat pattern of 100,000 struts has 48 million crossings, and is still there to save.
timeout 60 "$PROGRAM" > out <<'END'
sample pentagram
repeat along b1+1 9
repeat along b2+1 9
repeat along b1+5 9
repeat along b2+5 9
check
check all
save after
END

cat > near <<'END'
15,800 balls and 100,000 struts in 1 part, with 84,201 independent loops.
CLOSED: every strut lands exactly, so every loop closes.
Warning: balls that nearly coincide: 13966
  ball 52 misses ball 25 by (6-4phi, 0, 0), about 0.472
  ball 53 misses ball 19 by (6-4phi, 0, 0), about 0.472
  ball 56 misses ball 30 by (6-4phi, 0, 0), about 0.472
  ball 57 misses ball 24 by (6-4phi, 0, 0), about 0.472
  ball 59 misses ball 35 by (6-4phi, 0, 0), about 0.472
END

cat > clashes <<'END'
Warning: struts that cross: 48190686
  b2-1 from 337 to 338 crosses b3+5 from 3 to 3520
  b2-1 from 3296 to 3297 crosses b3+5 from 3 to 3520
  b2-1 from 666 to 667 crosses b3+5 from 3 to 3520
  b2-1 from 8 to 9 crosses b3-5 from 332 to 334
  b2-1 from 3296 to 3297 crosses b3+5 from 332 to 3649
  and 48190681 more, too many to list
Warning: struts that run through a ball: 1024936
  b3-1 from 2 to 5 runs through 10
  b3-1 from 2 to 5 runs through 54
  b3-1 from 2 to 5 runs through 15
  b3+1 from 2 to 56 runs through 20
  b3+1 from 2 to 56 runs through 85
  and 1024931 more, too many to list
END

{
  cat near
  echo '  and 13961 more, which `check all` lists'
  cat clashes near
  echo 13961
  cat clashes
  echo 'Saved 15,800 balls and 100,000 struts in after.struts.'
} > expected

# The near misses that only `check all` lists are replaced by their number.
awk 'NR <= 5 { next }
  NR > 36 && /^  ball / { listed++; next }
  listed { print listed; listed = 0 }
  { print }' out | cmp - expected
