#!/bin/sh
# Adds the library to a new project, as README.md says to, and runs README.md's example there.
set -eu
library=$(cd "$(dirname "$0")/.." && pwd)

stet new user tool empty
cd user
stet add "$library" circle/feasts

sed -n '/^```stet$/,/^```$/p' "$library/README.md" | grep -v '^```' > src/main.stet
cp "$library/examples/western.json" .
sed 's/may run nothing/may read western.json/' package.stet > granted
mv granted package.stet

stet run > out
grep -qx '2027-04-05 The Annunciation' out
grep -q '^  The Annunciation is transferred from Thursday 25 March 2027' out
