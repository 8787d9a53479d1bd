// Generated by flatchart. Edit the chart `kettle`, and not this file.
//
// State  Active in the chart (line)
//     0  Idle (2)
//     1  Heating (3)
//     2  Cooling (4)

#include <stdbool.h>

// Guards, which you define. They must have no side effects.
bool kettle_if_has_water(void);
bool kettle_if_boiling(void);
bool kettle_if_cool(void);

// Actions, which you define. They must not call the functions below.
void kettle_do_heat_on(void);
void kettle_do_heat_off(void);
void kettle_do_chime(void);

unsigned char kettle_state;

// Call this once, before any event.
void kettle_start(void) {
  kettle_state = 0;
}

void kettle_on_boil(void) {
  switch (kettle_state) {
  case 0:
    if (kettle_if_has_water()) {
      kettle_do_heat_on();
      kettle_state = 1;
      return;
    }
    return;
  }
}

void kettle_on_tick(void) {
  switch (kettle_state) {
  case 1:
    if (kettle_if_boiling()) {
      kettle_do_heat_off();
      kettle_state = 2;
      return;
    }
    return;
  case 2:
    if (kettle_if_cool()) {
      kettle_do_chime();
      kettle_state = 0;
      return;
    }
    return;
  }
}

// Tags. Unlike the functions above, these may be called from a guard or an action.
bool kettle_is_busy(void) {
  switch (kettle_state) {
  case 1:
    return true;
  }
  return false;
}

bool kettle_is_hot(void) {
  switch (kettle_state) {
  case 1:
  case 2:
    return true;
  }
  return false;
}
