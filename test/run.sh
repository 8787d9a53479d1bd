#!/bin/sh
# Runs the built program, $PROGRAM, and has a real C compiler build what it writes.
set -eu
examples=$(dirname "$0")/../examples

"$PROGRAM" "$examples/kettle.chart" -o kettle.c
"$PROGRAM" - < "$examples/kettle.chart" | cmp - kettle.c

if ! command -v cc > /dev/null; then
  echo "there's no C compiler" > "$SKIP_FILE"
  exit 0
fi

strict="-std=c99 -pedantic -Wall -Wextra -Werror"
cc $strict -I. "$examples/kettle_demo.c" -o demo
./demo > trace
diff - trace <<'END'
power: wake -> 1
boil: complain -> 1
boil: heat_on -> 2
lamp: light_on -> 4
power: heat_off -> 3
boil: heat_on -> 4
tick: heat_off chime -> 3
boil: heat_on -> 4
tick: light_off heat_off sleep -> 0
END

# Jumps in two cases, an event that does nothing, and names that C has its own uses for.
"$PROGRAM" - -o awkward.c <<'END'
chart int {
  state A { on while [if and state or return] -> B / while, start }
  state B { on while [if and state or return] -> A / state; on start }
}
END
test "$(grep -c goto awkward.c)" = 2
cc $strict -ffreestanding -c awkward.c
