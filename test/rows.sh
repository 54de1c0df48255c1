#!/bin/sh
# However much a row's copies overlap, its time has to follow the size of what it makes. Each run of
# the built program, $PROGRAM, takes under a second.
. "$(dirname "$0")/helpers.sh"
time_limit=10

# Makes a row of a shape, and repeats that row along itself, either way. It may have a stray ball
# far ahead. The arguments are the shape, the balls that each copy adds, and the exit code.
expect_doubled() {
  copies=50000
  for step in b1+1 b1-1; do
    for strays in 0 1; do
      stray=$([ "$strays" = 0 ] || echo 'ball 1000000 1 0')
      commands="$1; repeat along b1+1 $copies; $stray; repeat along $step $copies; check"
      run "$3" "$commands"
      balls=$((2 + 2 * copies * $2 + strays * (copies + 1)))
      totals="$balls balls and $((1 + 2 * copies)) struts in"
      tr -d , < out | grep -q "^$totals" || fail "$commands: expected $totals"
    done
  done
}

expect_doubled 'ball 0 0 0; strut 1 b1+1' 1 0
expect_doubled 'ball 0 0 0; strut 1 b1+2' 2 0
expect_doubled 'ball 0 0 0; ball 0 5 0; strut 1 b1+2 to 2' 2 1

# A flat grid is checked, and then spread out by copies that lie mostly on top of each other.
run 0 'ball 0 0 0; strut 1 b1+1; strut 1 b1+2; repeat along b1+1 34; repeat along b1+2 34; check
  repeat along b1+1 190; repeat along b1+2 190; check'
grep -q '101,250 struts in 1 part' out

# Checks some rows of copies of a shape, and expects what a check of them says after reloading.
expect_checked() {
  run 0 "ball 0 0 0; $1; check; $2; check; save rows"
  sed '1,/^CLOSED/d' out | sed -n '/ independent loop/,$p' | grep -v '^Saved' > first
  run 0 'load rows; check'
  grep -v '^Starting' out | cmp - first || fail "$1; $2: the checks differ"
}

for size in 30 300 1000; do
  for shape in 'strut 1 b1+1' 'strut 1 b1+1 b1+2' 'strut 1 b2+1 r2+1 y1-1'; do
    for copies in 1000 300000; do
      expect_checked "$shape; repeat along b1+1 $size" "repeat along b1+1 $copies"
    done
  done
done

for size in 5 15 25; do
  for shape in 'strut 1 b1+1 b1+2' 'strut 1 b2+1 b2-2'; do
    grid="$shape; repeat along b1+1 $size; repeat along b1+2 $size"
    expect_checked "$grid" 'repeat along b1+1 150; repeat along b1-2 150'
    expect_checked "$grid" 'repeat along b1+1 20; repeat along b2+1 20; repeat along b1+2 20'
  done
done
