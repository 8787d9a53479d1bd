#!/bin/sh
# Runs the built program on charts that are large in different ways.
set -eu

# Checks how many rows and how many different numbers the table in the generated code has.
expect_table() {
  "$PROGRAM" chart -o out.c
  found=$(awk '$2 ~ /^[0-9]+$/ && $1 == "//" { rows++; last = $2 } END { print rows, last + 1 }' out.c)
  if [ "$found" != "$1 $2" ]; then
    echo "expected $1 combinations in $2 states, but got: $found"
    exit 1
  fi
}

# Sixteen regions of two states, of which the first six do nothing that can be seen.
awk 'BEGIN {
  print "chart c { parallel P {"
  for (n = 0; n < 16; n++) {
    print "state R" n " { state A { on e" n " [g" n "] -> B }"
    print "state B { on e" n " -> A" (n < 6 ? "" : " / p" n) " } }"
  }
  print "} }"
}' > chart
expect_table 65536 1024

# A ring whose states differ only in how far they are from an action.
awk 'BEGIN {
  print "chart c {"
  for (n = 0; n < 200000; n++)
    print "state S" n " { on e -> S" (n + 1) % 200000 (n % 100000 ? "" : " / p") " }"
  print "}"
}' > chart
expect_table 200000 100000

# Deep history over fifteen regions, each mix of which is either active or remembered.
awk 'BEGIN {
  print "chart c { parallel P { history deep; on power -> Off"
  for (n = 0; n < 15; n++)
    print "state R" n " { state A { on e" n " -> B }; state B { entry b" n "; on e" n " -> A } }"
  print "}; state Off { on power -> P } }"
}' > chart
expect_table 65536 65536

# Six modes that each remember one of four settings, though only the first mode's can be seen.
awk 'BEGIN {
  print "chart c {"
  for (n = 0; n < 6; n++) {
    print "state M" n " { history; on mode -> M" (n + 1) % 6
    for (k = 0; k < 4; k++)
      print "state S" k " { on knob -> S" (k + 1) % 4 (n ? "" : " / p" k) " }"
    print "}"
  }
  print "}"
}' > chart
expect_table 24576 24

# Sixteen regions that run no action, of which ten have a tag that's true in half of the states.
awk 'BEGIN {
  print "chart c { parallel P {"
  for (n = 0; n < 16; n++) {
    print "state R" n " { state A { on e" n " -> B }"
    print "state B { on e" n " -> A" (n < 6 ? "" : "; tag t" n) " } }"
  }
  print "} }"
}' > chart
expect_table 65536 1024
test "$(sed -n '/^\/\/ Tags/,$p' out.c | grep -c case)" = 5120

# A ring whose states each have a tag of their own, and one from the chart.
awk 'BEGIN {
  print "chart c { tag all"
  for (n = 0; n < 200000; n++) print "state S" n " { tag t" n "; on e -> S" (n + 1) % 200000 " }"
  print "}"
}' > chart
expect_table 200000 200000
test "$(sed -n '/^\/\/ Tags/,$p' out.c | grep -c case)" = 400000

# Deep nesting.
awk 'BEGIN {
  print "chart c {"
  for (n = 0; n < 20000; n++) print "state S" n " { entry a" n "; exit b" n
  print "on e -> S0"
  for (n = 0; n <= 20000; n++) print "}"
}' > chart
expect_table 1 1

# A very long guard.
awk 'BEGIN {
  printf "chart c { state A { on e [g"
  for (n = 0; n < 100000; n++) printf " and g%d", n
  print "] / p } }"
}' > chart
expect_table 1 1
test "$(wc -c < out.c)" -lt 10000000

# A very deep guard, whose `and` and `or` take turns.
awk 'BEGIN {
  printf "chart c { state A { on e ["
  for (n = 0; n < 100000; n++) printf "g%d %s (", n, n % 2 ? "and" : "or"
  printf "g"
  for (n = 0; n < 100000; n++) printf ")"
  print "] / p } }"
}' > chart
expect_table 1 1
test "$(wc -c < out.c)" -lt 20000000
