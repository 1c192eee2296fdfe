#!/bin/sh
# Tests the exit codes of the built program, $PROGRAM.
set -eu

"$PROGRAM" --help | grep -q usage
"$PROGRAM" -l 8 8:0x07 | grep -qF 'x^8+x^2+x+1'

code=0
"$PROGRAM" -l 8 8:0x06 2> err || code=$?
[ "$code" = 2 ]
grep -qF 'no +1 term' err
