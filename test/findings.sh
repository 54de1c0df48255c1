#!/bin/sh
# Runs the built program, $PROGRAM, on sculptures that have a million findings or more.
. "$(dirname "$0")/helpers.sh"
time_limit=60

# A flat pattern of 100,000 struts has 48 million crossings, and is still there to save.
run_input 0 <<'END'
sample pentagram
repeat along b1+1 9
repeat along b2+1 9
repeat along b1+5 9
repeat along b2+5 9
check
check all
save after
END

cat > near <<'END'
15,800 balls and 100,000 struts in 1 part, with 84,201 independent loops.
CLOSED: every strut lands exactly, so every loop closes.
Warning: balls that nearly coincide: 13966
  ball 52 misses ball 25 by (6-4phi, 0, 0), about 0.472
  ball 53 misses ball 19 by (6-4phi, 0, 0), about 0.472
  ball 56 misses ball 30 by (6-4phi, 0, 0), about 0.472
  ball 57 misses ball 24 by (6-4phi, 0, 0), about 0.472
  ball 59 misses ball 35 by (6-4phi, 0, 0), about 0.472
END

cat > clashes <<'END'
Warning: struts that cross: 48190686
  b2-1 from 337 to 338 crosses b3+5 from 3 to 3520
  b2-1 from 3296 to 3297 crosses b3+5 from 3 to 3520
  b2-1 from 666 to 667 crosses b3+5 from 3 to 3520
  b2-1 from 8 to 9 crosses b3-5 from 332 to 334
  b2-1 from 3296 to 3297 crosses b3+5 from 332 to 3649
  and 48190681 more, too many to list
Warning: struts that run through a ball: 1024936
  b3-1 from 2 to 5 runs through 10
  b3-1 from 2 to 5 runs through 54
  b3-1 from 2 to 5 runs through 15
  b3+1 from 2 to 56 runs through 20
  b3+1 from 2 to 56 runs through 85
  and 1024931 more, too many to list
END

{
  cat near
  echo '  and 13961 more, which `check all` lists'
  cat clashes near
  echo 13961
  cat clashes
  echo 'Saved 15,800 balls and 100,000 struts in after.struts.'
} > expected

# The near misses that only `check all` lists are replaced by their number.
awk 'NR <= 5 { next }
  NR > 36 && /^  ball / { listed++; next }
  listed { print listed; listed = 0 }
  { print }' out | cmp - expected

# Fails unless the files have the same lines.
expect_same() {
  cmp "$1" "$2" || fail "$commands: $(diff "$1" "$2" | head -n 20)"
}

# Makes a row of copies of a shape that has one finding, and saves both reports. The arguments are
# the shape, the number of findings, and the exit code if it isn't 0. Beside the row are a few that
# `check` doesn't show all of.
report_on() {
  commands="ball 0 0 0; $1; repeat along b1+2 $(($2 - 1)); $few; check; check all"
  run "${3:-0}" "$commands"
  awk '/ independent loop/ { file = file ? "full" : "brief" } file { print > file }' out
}

# Prints the lines that are under a heading in a report.
under() { awk -v heading="$1" '/^[^ ]/ { is_in = $0 == heading; next } is_in' "$2"; }

# Expects `check` to show five of a kind, and `check all` to go on from those. The arguments are its
# heading and its count.
expect_listed() {
  under "$1" full | grep -v '^    ' > listed
  [ "$(grep -vc '^  and ' listed)" = "$2" ] || fail "$commands: expected $2 in full"
  { head -n 5 listed; echo "  and $(($2 - 5)) more, which \`check all\` lists"; } > expected
  under "$1" brief | grep -v '^    ' > shown
  expect_same shown expected
}

# Each kind is listed if it has a million findings, and not if it has one more. The arguments are
# its title, a shape that has one, and the title of the few others, which are listed either way.
expect_limit() {
  report_on "$2" 1000000
  expect_listed "Warning: $1: 1000000" 1000000
  { head -n 5 listed; echo '  and 999996 more, too many to list'; } > first

  report_on "$2" 1000001
  for report in brief full; do
    under "Warning: $1: 1000001" $report > shown
    expect_same shown first
  done

  expect_listed "Warning: $3: 6" 6
}

few="ball 50 0 0 as a; strut a b4+1$(printf '; ball %s 0 0' 51 52 53 54 55 56)"
pierced='struts that run through a ball'
expect_limit 'balls that nearly coincide' 'ball 2-phi 0 0' "$pierced"
expect_limit 'struts that cross' 'strut 1 b1+2; ball -1 1 0; strut 3 b1+1' "$pierced"

few="$(printf 'ball %s 0 0; ball %s-phi 0 0; ' 50 52 60 62 70 72 80 82 90 92 100 102)"
expect_limit "$pierced" 'strut 1 b1+2; ball 0 1 0' 'balls that nearly coincide'

# Gaps are listed however many there are.
report_on 'ball 5 0 0; strut 1 b1+1 to 2' 1000001 1
expect_listed 'OPEN: 1,000,001 struts miss their balls.' 1000001

# A few edits after a check take the crossings past the limit, and add six near misses.
run_input 0 <<'END'
ball 0 0 0
strut 1 b1+2
ball -1 1 0
strut 3 b1+1
repeat along b1+2 999999
check
ball 0 1 -1 as bar
strut bar b1+3
ball 50 0 0 as a
ball 47+2phi 0 0 as b
ball 52-phi 0 0 as c
ball 55-3phi 0 0 as d
ball 42+5phi 0 0 as e
ball 63-8phi 0 0 as f
ball 29+13phi 0 0 as g
check all
END

sed 1,5d out | grep -v -e '^Ball ' -e 'ends in a new ball' > replies
cmp replies - <<'END'
3,000,001 balls and 2,000,000 struts in 1,000,001 parts, with 0 independent loops.
CLOSED: every strut lands exactly, so every loop closes.
Warning: struts that cross: 1000000
  b1+1 from 3 to 4 crosses b1+2 from 1 to 2
  b1+1 from 6 to 7 crosses b1+2 from 2 to 5
  b1+1 from 9 to 10 crosses b1+2 from 5 to 8
  b1+1 from 12 to 13 crosses b1+2 from 8 to 11
  b1+1 from 15 to 16 crosses b1+2 from 11 to 14
  and 999995 more, which `check all` lists
3,000,010 balls and 2,000,001 struts in 1,000,009 parts, with 0 independent loops.
CLOSED: every strut lands exactly, so every loop closes.
Warning: balls that nearly coincide: 6
  ball b misses ball a by (3-2phi, 0, 0), about 0.236
  ball c misses ball b by (-5+3phi, 0, 0), about 0.146
  ball d misses ball c by (-3+2phi, 0, 0), about 0.236
  ball e misses ball d by (13-8phi, 0, 0), about 0.0557
  ball f misses ball e by (-21+13phi, 0, 0), about 0.0344
  ball g misses ball f by (34-21phi, 0, 0), about 0.0213
Warning: struts that cross: 1000002
  b1+1 from 3 to 4 crosses b1+2 from 1 to 2
  b1+1 from 6 to 7 crosses b1+2 from 2 to 5
  b1+1 from 9 to 10 crosses b1+2 from 5 to 8
  b1+1 from 12 to 13 crosses b1+2 from 8 to 11
  b1+1 from 15 to 16 crosses b1+2 from 11 to 14
  and 999997 more, too many to list
END
