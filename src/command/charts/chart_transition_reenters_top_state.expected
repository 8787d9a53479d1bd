// Generated by flatchart. Edit the chart `fan`, and not this file.
//
// State  Active in the chart (line)
//     0  On.Motor.Slow (7), On.Lamp (10)
//     1  On.Motor.Fast (8), On.Lamp (10)

#include <stdbool.h>

// Guards, which you define. They must have no side effects.
bool fan_if_hot(void);

// Actions, which you define. They must not call the functions below.
void fan_do_boot(void);
void fan_do_halt(void);
void fan_do_wake(void);
void fan_do_sleep(void);
void fan_do_slow_in(void);
void fan_do_slow_out(void);
void fan_do_fast_in(void);
void fan_do_fast_out(void);
void fan_do_lamp_in(void);
void fan_do_lamp_out(void);
void fan_do_note(void);

unsigned char fan_state;

// Call this once, before any event.
void fan_start(void) {
  fan_do_boot();
  fan_do_wake();
  fan_do_slow_in();
  fan_do_lamp_in();
  fan_state = 0;
}

void fan_on_boost(void) {
  switch (fan_state) {
  case 0:
    if (fan_if_hot()) {
      fan_do_lamp_out();
      fan_do_slow_out();
      fan_do_sleep();
      fan_do_note();
      fan_do_wake();
      fan_do_fast_in();
      fan_do_lamp_in();
      fan_state = 1;
      return;
    }
    return;
  case 1:
    if (fan_if_hot()) {
      fan_do_lamp_out();
      fan_do_fast_out();
      fan_do_sleep();
      fan_do_note();
      fan_do_wake();
      fan_do_fast_in();
      fan_do_lamp_in();
      return;
    }
    return;
  }
}
