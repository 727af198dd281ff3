#!/bin/sh
# Runs the built program, $PROGRAM, in an empty folder.
set -eu

"$PROGRAM" --help | grep -q usage
"$PROGRAM" --seed 1
grep -q '</svg>' hares-1-sheet.svg
