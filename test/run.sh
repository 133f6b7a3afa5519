#!/bin/sh
# Tries the built program, $PROGRAM.
set -eu

test "$("$PROGRAM" 0.5 5)" = '5% 0.5%'
"$PROGRAM" --help | grep -q usage
