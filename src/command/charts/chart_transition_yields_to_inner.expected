// Generated by flatchart. Edit the chart `oven`, and not this file.
//
// State  Active in the chart (line)
//     0  Bake (4)
//     1  Rest (5)

#include <stdbool.h>

// Guards, which you define. They must have no side effects.
bool oven_if_busy(void);

// Actions, which you define. They must not call the functions below.
void oven_do_boot(void);
void oven_do_halt(void);
void oven_do_heat_off(void);
void oven_do_refuse(void);
void oven_do_vent(void);
void oven_do_pong(void);

unsigned char oven_state;

// Call this once, before any event.
void oven_start(void) {
  oven_do_boot();
  oven_state = 0;
}

void oven_on_stop(void) {
  switch (oven_state) {
  case 0:
    if (oven_if_busy()) {
      oven_do_refuse();
      return;
    }
    oven_do_heat_off();
    oven_do_vent();
    oven_state = 1;
    return;
  case 1:
    oven_do_vent();
    return;
  }
}

void oven_on_ping(void) {
  switch (oven_state) {
  case 0:
  case 1:
    oven_do_pong();
    return;
  }
}
