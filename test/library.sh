#!/bin/sh
# Follows README.md's steps for using the library in a new project, and runs its example there.
set -eu
FEASTS=$(cd "$(dirname "$0")/.." && pwd)

# Prints the code of this language from README.md's section on the library.
block() {
  sed -n '/^## Using the library$/,/^## /p' "$FEASTS/README.md" |
    sed -n "/^\`\`\`$1\$/,/^\`\`\`\$/p" | grep -v '^```'
}

eval "$(block sh)"

grep -qF '`may run nothing` with `may read western.json`' "$FEASTS/README.md"
sed 's/may run nothing/may read western.json/' package.stet > granted
mv granted package.stet
block stet > src/main.stet

stet run > out
grep -qx '2027-04-05 The Annunciation' out
grep -q '^  The Annunciation is transferred from Thursday 25 March 2027' out
