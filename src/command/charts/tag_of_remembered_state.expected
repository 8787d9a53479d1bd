// Generated by flatchart. Edit the chart `washer`, and not this file.
//
// State  Active in the chart (line)
//     0  Run.Fill (6)
//     1  Paused (9)
//     2  Run.Spin (7)
//     3  Paused (9); Run remembers Spin (7)

#include <stdbool.h>

// Actions, which you define. They must not call the functions below.
void washer_do_open_valve(void);
void washer_do_drum_on(void);

unsigned char washer_state;

// Call this once, before any event.
void washer_start(void) {
  washer_do_open_valve();
  washer_state = 0;
}

void washer_on_pause(void) {
  switch (washer_state) {
  case 0:
    washer_state = 1;
    return;
  case 2:
    washer_state = 3;
    return;
  }
}

void washer_on_full(void) {
  switch (washer_state) {
  case 0:
    washer_do_drum_on();
    washer_state = 2;
    return;
  }
}

void washer_on_start(void) {
  switch (washer_state) {
  case 1:
    washer_do_open_valve();
    washer_state = 0;
    return;
  case 3:
    washer_do_drum_on();
    washer_state = 2;
    return;
  }
}

// Tags. Unlike the functions above, these may be called from a guard or an action.
bool washer_is_running(void) {
  switch (washer_state) {
  case 0:
  case 2:
    return true;
  }
  return false;
}

bool washer_is_spinning(void) {
  switch (washer_state) {
  case 2:
    return true;
  }
  return false;
}
