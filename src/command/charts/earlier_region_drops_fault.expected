// Generated by flatchart. Edit the chart `heater`, and not this file.
//
// State  Active in the chart (line)
//     0  On.Lamp.Dark (4), On.Watch (7)
//     1  On.Lamp.Lit (5), On.Watch (7)
//     2  Fault (9)

#include <stdbool.h>

// Guards, which you define. They must have no side effects.
bool heater_if_due(void);
bool heater_if_overheated(void);

// Actions, which you define. They must not call the functions below.
void heater_do_lamp_on(void);
void heater_do_cut_off(void);

unsigned char heater_state;

// Call this once, before any event.
void heater_start(void) {
  heater_state = 0;
}

void heater_on_tick(void) {
  switch (heater_state) {
  case 0:
    if (heater_if_due()) {
      heater_do_lamp_on();
      heater_state = 1;
      return;
    }
    if (heater_if_overheated()) {
      heater_do_cut_off();
      heater_state = 2;
      return;
    }
    return;
  case 1:
    if (heater_if_overheated()) {
      heater_do_cut_off();
      heater_state = 2;
      return;
    }
    return;
  }
}
