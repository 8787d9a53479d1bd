#!/bin/sh
# Runs the built program on a rack of 14 two-state ports, each of which can hold back the power. It
# has to be quick, and to give just what one condition on the ports' parent does.
set -eu

rack() {
  awk -v on_parent="$1" 'BEGIN {
    for (n = 0; n < 14; n++) any = any (n ? " or " : "") "busy" n
    print "chart rack { parallel On { on power " (on_parent ? "[not (" any ")]" : "") " -> Off"
    for (n = 0; n < 14; n++) {
      printf "state Port%d { %s; ", n, on_parent ? "" : "on power [busy" n "]"
      printf "state Down { on plug%d -> Up }; state Up { entry link%d; on pull%d -> Down } }\n", n, n, n
    }
    print "}; state Off { entry shut_down } }"
  }'
}

rack 1 | "$PROGRAM" - -o plain.c

# This allows ten seconds of the processor's time, where it needs less than one.
rack 0 | (ulimit -t 10 && "$PROGRAM" - -o held_back.c)
cmp plain.c held_back.c
