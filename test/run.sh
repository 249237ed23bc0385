#!/bin/sh
# Runs the built program, $PROGRAM, on the example. It starts in an empty folder.
set -eu
example=$(dirname "$0")/../examples/western.json
readme=$(dirname "$0")/../README.md

# README.md shows this whole sheet.
"$PROGRAM" sheet "$example" 2027-04-05 > out
grep -q 'Day: *The Annunciation' out
sed -n '/^```text$/,/^```$/p' "$readme" | grep -v '^```' | cmp - out

"$PROGRAM" year "$example" 2027 > out
[ "$(wc -l < out)" -eq 364 ]
grep -qx '2026-12-01  Tuesday in Advent | The sick' out

"$PROGRAM" moves "$example" 2027 > out
grep -q 'St John is transferred from Sunday 27 December 2026' out

"$PROGRAM" --help > out
grep -q usage out

code=0
"$PROGRAM" year missing.json 2027 2> err || code=$?
[ "$code" = 2 ]
grep -q 'no such file or folder' err
