#!/bin/sh
# Tests the exit codes of the built program, $PROGRAM.
set -eu

"$PROGRAM" --help | grep -q usage
"$PROGRAM" -l 8 8:0x07 | grep -qF 'x^8+x^2+x+1'

# README.md gives this as a larger cap that settles less.
"$PROGRAM" -m 304K -l 1500B 40:0x8AF6F22F41 | grep -q '^23-130  *7 '
"$PROGRAM" -m 356K -l 1500B 40:0x8AF6F22F41 | grep -q '^101-8814  *5  *6-11 '

code=0
"$PROGRAM" -l 8 8:0x06 2> err || code=$?
[ "$code" = 2 ]
grep -qF 'no +1 term' err
