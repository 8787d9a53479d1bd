// Generated by flatchart. Edit the chart `pump`, and not this file.
//
// State  Active in the chart (line)
//     0  Rest (3)
//     1  Work (4)

#include <stdbool.h>

// Actions, which you define. They must not call the functions below.
void pump_do_motor_on(void);
void pump_do_motor_off(void);

unsigned char pump_state;

// Call this once, before any event.
void pump_start(void) {
  pump_state = 0;
}

void pump_on_go(void) {
  switch (pump_state) {
  case 0:
    pump_do_motor_on();
    pump_state = 1;
    return;
  }
}

void pump_on_stop(void) {
  switch (pump_state) {
  case 1:
    pump_do_motor_off();
    pump_state = 0;
    return;
  }
}

// Tags. Unlike the functions above, these may be called from a guard or an action.
bool pump_is_powered(void) {
  switch (pump_state) {
  case 0:
  case 1:
    return true;
  }
  return false;
}

bool pump_is_open(void) {
  return false;
}
