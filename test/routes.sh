#!/bin/sh
# Runs the built program, $PROGRAM, on routes that are hard to find or to rule out. Each run takes a
# second or two at most, and the time limit is there to catch a search that tries every chain.
. "$(dirname "$0")/helpers.sh"
time_limit=40

# Runs the commands on standard input, and checks that $1 lines of the output have the text $2.
expect_lines() {
  run_input 0
  [ "$(grep -cF -- "$2" out)" = "$1" ] || fail "expected $1 of '$2': $(tail -n 30 out)"
}

# Fills each hole of the ball $1, apart from those of the struts in $2.
fill_holes() {
  for color in b:15 y:10 r:6; do
    for axis in $(seq "${color#*:}"); do
      for strut in "${color%:*}1+$axis" "${color%:*}1-$axis"; do
        case " $2 " in *" $strut "*) ;; *) echo "strut $1 $strut" ;; esac
      done
    done
  done
}

tiles='sample hyperdodecahedron
repeat along b4+1 12
repeat along b4+2 12'
none="There's no route within the limit of 6 struts."

# Among 100,000 struts, one ball has no hole left.
{
  echo "$tiles"
  fill_holes 20 ''
  printf 'route 20 21\nroute 21 20\nroute 100 20 using blue red\n'
} | expect_lines 3 "$none"

# These are most of the kit, but they reach only half of the positions that it does.
printf '%s\nroute 324 219 using blue red2 yellow1 yellow4\n' "$tiles" | expect_lines 1 "$none"

# Each ball has a few holes left, but every way out of one clashes with every way into the other.
{
  printf 'ball 0 0 0 as a\nball -1+phi -1+phi -1+phi as b\n'
  fill_holes a 'b1+9 r1+2 r1+5'
  fill_holes b 'b1-12 y1-7'
  printf 'route a b\nroute b a\n'
} | expect_lines 2 "$none"

# The only hole of b leads to a dead end.
{
  printf 'ball 0 0 0 as a\nball 0 4 0 as b\nball 2 4 0 as gate\n'
  fill_holes b 'b1+1'
  fill_holes gate 'b1-1'
  printf 'route a b\nroute b a\n'
} | expect_lines 2 "$none"

# A sculpture of nearly the largest size, with all of its balls in a cube that's 55 across.
{
  printf 'ball 0 0 0\nstrut 1 b1+1\nstrut 1 b1+2\nstrut 1 b1+3\n'
  for axis in 1 2 3; do printf 'repeat along b1+%s 11\nrepeat along b2-%s 10\n' $axis $axis; done
  printf 'ball 0 0 -40 as p\nball 2 4 -36 as q\nconnect p q\ntally\n'
} | expect_lines 1 '  blue1 6,899,906'
