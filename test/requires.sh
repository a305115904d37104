#!/bin/sh
# If any `pub` function has a `proved require`, each program that imports the package has to prove
# the package's claims again before it can be released. Nothing imports proved.stet.
set -eu

for file in *.stet src/*.stet src/*/*.stet; do
  [ "$file" = proved.stet ] || awk '
    /^([a-z]+ )*fn / { head = $0 }
    /^ +proved require / && head ~ /^(pub|export) / { print FILENAME ": " head; found = 1 }
    END { exit found }' "$file"
done
