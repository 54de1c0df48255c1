#!/bin/sh
# Tests the output and exit codes of the built program, $PROGRAM. It runs in an empty folder.
set -eu

# Runs the commands in $2, saves what's printed in the files out and err, and checks the exit code.
expect_exit() {
  code=0
  printf '%s\n' "$2" | tr ';' '\n' | "$PROGRAM" > out 2> err || code=$?
  if [ "$code" != "$1" ]; then
    echo "$2: expected exit code $1, but got $code: $(cat err)"
    exit 1
  fi
}

expect_text() {
  grep -qF -- "$2" "$1" || { echo "expected '$2' in $1, but got: $(cat "$1")"; exit 1; }
}

expect_exit 0 'ball 0 0 0; strut 1 r1+1 r2+1 r3-1 to 1'
expect_text out 'r3-1 from 3 to 1 lands exactly.'

expect_exit 2 'ball 1000000000000 0 0; strut 1 b1+1'
expect_text err 'line 2: overflow'

expect_exit 1 'ball 0 1 phi as top; strut top b1-2; repeat full; strut top y1+1 to 2; save a; check'
expect_exit 0 'load a; save b'
cmp a.struts b.struts

head -c 100 a.struts > cut.struts
expect_exit 2 'load cut'
expect_text err 'cut.struts is damaged'
