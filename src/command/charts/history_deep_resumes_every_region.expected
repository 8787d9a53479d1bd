// Generated by flatchart. Edit the chart `fan`, and not this file.
//
// State  Active in the chart (line)
//     0  On.Motor.Slow (6), On.Lamp.Dark (10)
//     1  Off (14)
//     2  On.Motor.Fast (7), On.Lamp.Dark (10)
//     3  On.Motor.Slow (6), On.Lamp.Lit (11)
//     4  Off (14); On remembers Motor.Fast (7), Lamp.Dark (10)
//     5  On.Motor.Fast (7), On.Lamp.Lit (11)
//     6  Off (14); On remembers Motor.Slow (6), Lamp.Lit (11)
//     7  Off (14); On remembers Motor.Fast (7), Lamp.Lit (11)

#include <stdbool.h>

// Actions, which you define. They must not call the functions below.
void fan_do_slow(void);
void fan_do_fast(void);
void fan_do_dark(void);
void fan_do_lit(void);

unsigned char fan_state;

// Call this once, before any event.
void fan_start(void) {
  fan_do_slow();
  fan_do_dark();
  fan_state = 0;
}

void fan_on_power(void) {
  switch (fan_state) {
  case 0:
    fan_state = 1;
    return;
  case 1:
    fan_do_slow();
    fan_do_dark();
    fan_state = 0;
    return;
  case 2:
    fan_state = 4;
    return;
  case 3:
    fan_state = 6;
    return;
  case 4:
    fan_do_fast();
    fan_do_dark();
    fan_state = 2;
    return;
  case 5:
    fan_state = 7;
    return;
  case 6:
    fan_do_slow();
    fan_do_lit();
    fan_state = 3;
    return;
  case 7:
    fan_do_fast();
    fan_do_lit();
    fan_state = 5;
    return;
  }
}

void fan_on_speed(void) {
  switch (fan_state) {
  case 0:
    fan_do_fast();
    fan_state = 2;
    return;
  case 3:
    fan_do_fast();
    fan_state = 5;
    return;
  }
}

void fan_on_light(void) {
  switch (fan_state) {
  case 0:
    fan_do_lit();
    fan_state = 3;
    return;
  case 2:
    fan_do_lit();
    fan_state = 5;
    return;
  }
}

void fan_on_night(void) {
  switch (fan_state) {
  case 1:
  case 4:
  case 6:
  case 7:
    fan_do_slow();
    fan_do_dark();
    fan_state = 0;
    return;
  }
}
