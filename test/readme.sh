#!/bin/sh
# Follows README.md's first example, which has to run as shown.
set -eu

# Prints the example's Nth indented block, without its indentation.
block() {
  awk -v wanted="$1" '
    /^## / { is_example = $0 == "## A first example" }
    !is_example { next }
    /^$/ { gap = gap "\n"; next }
    /^    / {
      if (!is_block) { count++; gap = "" }
      if (count == wanted) print gap substr($0, 5)
    }
    { is_block = /^    /; gap = "" }
  ' "$(dirname "$0")/../README.md"
}

mkdir out
ln -s "$PROGRAM" out/flatchart
block 1 > out/door.chart
block 2 | sh -e
block 3 | diff - out/door.c

if ! command -v cc > /dev/null; then
  echo "there's no C compiler" > "$SKIP_FILE"
  exit 0
fi

block 4 > out/demo.c
block 5 | sh -e > printed
block 6 | diff - printed
