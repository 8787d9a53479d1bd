#!/bin/sh
# Has a real C compiler say what the generated jumps mean. Each random condition is written both in
# a chart and as a C expression, and the two are compared for all answers of twelve guards.
set -eu

if ! command -v cc > /dev/null; then
  echo "there's no C compiler" > "$SKIP_FILE"
  exit 0
fi

awk '
# Every awk draws the same numbers from this.
function below(limit) { seed = seed * 16807 % 2147483647; return seed % limit }

function condition(size,    left_size, left) {
  if (below(4) == 0) return "not " condition(size)
  if (size == 1) return "g" below(12)
  left_size = 1 + below(size - 1)
  left = condition(left_size)
  left = left (below(2) ? " and " : " or ")
  return "(" left condition(size - left_size) ")"
}

BEGIN {
  seed = 1
  print "chart c {" > "chart"
  for (state = 0; state < 3; state++) {
    print "state S" state " { on next -> S" (state + 1) % 3 " / p" state > "chart"
    for (event = 0; event < 20; event++) {
      expected = ""
      for (action = 0; action < 3; action++) {
        text = condition(1 + below(14))
        print "on e" event " [" text "] / p" action > "chart"
        expected = expected text " ? " (action + 1) " : "
      }
      print "CHECK(" state ", c_on_e" event ", " expected "0)" > "checks.h"
    }
    print "}" > "chart"
  }
  print "}" > "chart"

  for (guard = 0; guard < 12; guard++) {
    print "#define g" guard " (answers >> " guard " & 1)" > "guards.h"
    print "bool c_if_g" guard "(void) { return g" guard "; }" > "guards.h"
  }
}'

cat > driver.c <<'END'
#include <iso646.h>
#include <stdio.h>
#include "code.c"

static int answers, ran;
#include "guards.h"
void c_do_p0(void) { ran = ran * 10 + 1; }
void c_do_p1(void) { ran = ran * 10 + 2; }
void c_do_p2(void) { ran = ran * 10 + 3; }

#define CHECK(state, event, expected) \
  c_state = state; ran = 0; event(); \
  if (ran != (expected) || c_state != state) { \
    printf("%s ran %d in state %d, with the answers %x\n", #event, ran, state, answers); \
    return 1; \
  }

int main(void) {
  for (answers = 0; answers < 1 << 12; answers++) {
#include "checks.h"
  }
  return 0;
}
END

"$PROGRAM" chart -o code.c 2> warnings
test "$(grep -c goto code.c)" -gt 1000
cc -std=c99 -pedantic -Wall -Wextra -Werror -fsyntax-only code.c
cc -std=c99 driver.c -o driver
./driver
