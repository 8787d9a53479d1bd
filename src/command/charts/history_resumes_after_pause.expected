// Generated by flatchart. Edit the chart `washer`, and not this file.
//
// State  Active in the chart (line)
//     0  Select (2)
//     0  Paused (10)
//     0  Select (2); Run remembers Wash (8)
//     1  Run.Fill (7)
//     2  Run.Wash (8)
//     3  Paused (10); Run remembers Wash (8)

#include <stdbool.h>

// Guards, which you define. They must have no side effects.
bool washer_if_full(void);

// Actions, which you define. They must not call the functions below.
void washer_do_lock(void);
void washer_do_unlock(void);
void washer_do_open_valve(void);
void washer_do_close_valve(void);
void washer_do_drum_on(void);
void washer_do_drum_off(void);

unsigned char washer_state;

// Call this once, before any event.
void washer_start(void) {
  washer_state = 0;
}

void washer_on_start(void) {
  switch (washer_state) {
  case 0:
    washer_do_lock();
    washer_do_open_valve();
    washer_state = 1;
    return;
  case 3:
    washer_do_lock();
    washer_do_drum_on();
    washer_state = 2;
    return;
  }
}

void washer_on_pause(void) {
  switch (washer_state) {
  case 1:
    washer_do_close_valve();
    washer_do_unlock();
    washer_state = 0;
    return;
  case 2:
    washer_do_drum_off();
    washer_do_unlock();
    washer_state = 3;
    return;
  }
}

void washer_on_tick(void) {
  switch (washer_state) {
  case 1:
    if (washer_if_full()) {
      washer_do_close_valve();
      washer_do_drum_on();
      washer_state = 2;
      return;
    }
    return;
  }
}

void washer_on_cancel(void) {
  switch (washer_state) {
  case 3:
    washer_state = 0;
    return;
  }
}
