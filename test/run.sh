#!/bin/sh
# Runs the built program, $PROGRAM, in an empty folder.
set -eu

"$PROGRAM" --help > out
grep -q usage out

code=0
"$PROGRAM" year missing.json 2027 2> err || code=$?
[ "$code" = 2 ]
grep -q 'no such file or folder' err
