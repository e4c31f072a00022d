#!/bin/sh
# Runs the built program, $PROGRAM, in an empty folder.
set -eu

"$PROGRAM" --seed 7 < /dev/null > out
grep -q 'open pines' out
