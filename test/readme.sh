#!/bin/sh
# Checks that README.md shows the short example as it is, and just what the built program prints.
set -eu
top=$(dirname "$0")/..

# Prints the first block in README.md that's in this language.
block() {
  awk -v start='```'"$1" 'inside && /^```/ { exit } inside; $0 == start { inside = 1 }' \
    "$top/README.md"
}

block json | diff "$top/examples/short.json" -
test "$(block sh)" = "stet run src/main.stet -- --today 2027-01-06 examples/short.json"
"$PROGRAM" --today 2027-01-06 "$top/examples/short.json" > out
block text | diff out -
