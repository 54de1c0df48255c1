#!/bin/sh
# Tests the output and exit codes of the built program, $PROGRAM.
. "$(dirname "$0")/helpers.sh"
time_limit=60

run 0 'ball 0 0 0; strut 1 r1+1 r2+1 r3-1 to 1'
expect_text out 'r3-1 from 3 to 1 lands exactly.'

run 2 'ball 1000000000000 0 0; strut 1 b1+1'
expect_text err 'line 2: overflow'

run 1 'ball 0 1 phi as top; strut top b1-2; repeat full; strut top y1+1 to 2; save a; check'
run 0 'load a; save b'
cmp a.struts b.struts

head -c 100 a.struts > cut.struts
run 2 'load cut'
expect_text err 'cut.struts is damaged'
