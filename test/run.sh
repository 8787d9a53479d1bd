#!/bin/sh
# Runs the built program, $PROGRAM, and has a real C compiler build what it writes.
set -eu
examples=$(dirname "$0")/../examples

"$PROGRAM" "$examples/kettle.chart" -o kettle.c
"$PROGRAM" - < "$examples/kettle.chart" | cmp - kettle.c

if ! command -v cc > /dev/null; then
  echo "there's no C compiler" > "$SKIP_FILE"
  exit 0
fi

strict="-std=c99 -pedantic -Wall -Wextra -Werror"
cc $strict -I. "$examples/kettle_demo.c" -o demo
./demo > trace
diff - trace <<'END'
power: wake -> 1
boil: complain -> 1
boil: heat_on -> 2
lamp: light_on -> 4
power: heat_off -> 3
boil: heat_on -> 4
tick: heat_off chime -> 3
boil: heat_on -> 4
tick: light_off heat_off sleep -> 0
END

# Jumps in two cases, an event that does nothing, and names that C has its own uses for.
"$PROGRAM" - -o awkward.c <<'END'
chart int {
  state A { on while [if and state or return] -> B / while, start }
  state B { on while [if and state or return] -> A / state; on start }
}
END
test "$(grep -c goto awkward.c)" = 2
cc $strict -ffreestanding -c awkward.c

# Guards and actions that ask a tag, in two states that nothing but the tag tells apart.
"$PROGRAM" - -o heater.c <<'END'
chart heater {
  state Cold { entry look; exit look; on flip [seen] -> Hot / look }
  state Hot { tag hot; entry look; exit look; on flip [seen] -> Cold / look }
  state Broken { tag broken }
}
END
cat > asker.c <<'END'
#include <stdio.h>
#include "heater.c"
void heater_do_look(void) { printf("%d", heater_is_hot()); }
bool heater_if_seen(void) { heater_do_look(); return !heater_is_broken(); }
int main(void) {
  heater_start();
  for (int n = 0; n < 2; n++) {
    printf(" %d ", heater_is_hot());
    heater_on_flip();
  }
  printf(" %d", heater_is_hot());
  return 0;
}
END
cc $strict asker.c -o asker
test "$(./asker)" = "0 0 0000 1 1111 0"
