#!/bin/sh
# Tries the command line of the built program, $PROGRAM.
set -eu

"$PROGRAM" --help | grep -q usage

code=0
echo q | "$PROGRAM" 0.5 5 > out || code=$?
test "$code" = 1
grep -q '^Round 1: dip [ABC] in bottle 1 (5%)' out
grep -q '^Threshold not found' out

# Output that's lost mustn't pass for a test that found nothing.
if [ -e /dev/full ]; then
  code=0
  echo q | "$PROGRAM" > /dev/full 2> err || code=$?
  test "$code" = 2
  grep -q '^sniff: ' err
fi
