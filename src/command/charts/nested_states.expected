// Generated by flatchart. Edit the chart `lamp`, and not this file.
//
// State  Active in the chart (line)
//     0  Off (2)
//     1  On.Dim (6)
//     2  On.Bright (7)

#include <stdbool.h>

// Guards, which you define. They must have no side effects.
bool lamp_if_charged(void);
bool lamp_if_held(void);

// Actions, which you define. They must not call the functions below.
void lamp_do_light(void);
void lamp_do_darken(void);
void lamp_do_boost(void);
void lamp_do_relax(void);

unsigned char lamp_state;

// Call this once, before any event.
void lamp_start(void) {
  lamp_state = 0;
}

void lamp_on_press(void) {
  switch (lamp_state) {
  case 0:
    if (lamp_if_charged()) {
      lamp_do_light();
      lamp_state = 1;
      return;
    }
    return;
  case 1:
    if (lamp_if_held()) {
      lamp_do_boost();
      lamp_state = 2;
      return;
    }
    lamp_do_darken();
    lamp_state = 0;
    return;
  case 2:
    lamp_do_relax();
    lamp_do_darken();
    lamp_state = 0;
    return;
  }
}
