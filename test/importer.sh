#!/bin/sh
# Releases the README's examples in a program that imports this package, and compares what each
# prints with the block below it. A `proved require` on a `pub` function would make that release
# prove the whole package again, which takes minutes.
set -eu

package=$PWD
folder=$(mktemp -d)
trap 'rm -rf "$folder"' EXIT
cd "$folder"

stet new . tool empty
stet add "$package" storage/piggyback
rm -f src/main.tests

# Each example becomes a module, and one main runs them in turn, so that one release covers all.
awk '
  /^```stet/ { file = "src/example_" ++count ".stet"; next }
  /^```text/ { file = "shown.txt"; next }
  /^```/ { file = ""; next }
  file { sub(/^fn main\(/, "pub fn run("); print > file }
  END {
    main = "src/main.stet"
    for (n = 1; n <= count; n++) print "import ./example_" n > main
    print "\nfn main() {" > main
    for (n = 1; n <= count; n++) print "  example_" n ".run()" > main
    print "}" > main
  }
' "$package/README.md"

stet prove -v > proved.txt
if grep '^deps/.*proved' proved.txt; then exit 1; fi

stet release
out/main > printed.txt
diff shown.txt printed.txt
