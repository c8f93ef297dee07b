#!/bin/sh
# Releases the README's example as a program that imports this package. A `proved require` on a
# `pub` function would make that release prove the whole package again, which takes minutes.
set -eu

package=$PWD
folder=$(mktemp -d)
trap 'rm -rf "$folder"' EXIT
cd "$folder"

stet new . tool empty
stet add "$package" storage/piggyback
rm -f src/main.tests
awk '/^```/ { inside = /stet/; next } inside' "$package/README.md" > src/main.stet
stet prove -v > proved.txt
if grep '^deps/.*proved' proved.txt; then exit 1; fi

stet release
out/main > printed.txt
diff - printed.txt <<END
true
26,000 of 40,000 bytes fetched, 35.0% saved
30,000 of 40,000 bytes fetched, 25.0% saved
true
32,000 of 40,000 bytes fetched, 20.0% saved
true
true
Drive replacements: 180
END
