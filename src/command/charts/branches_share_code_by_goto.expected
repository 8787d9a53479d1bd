// Generated by flatchart. Edit the chart `gate`, and not this file.
//
// State  Active in the chart (line)
//     0  Shut (2)
//     1  Open (3)

#include <stdbool.h>

// Guards, which you define. They must have no side effects.
bool gate_if_card(void);
bool gate_if_paid(void);
bool gate_if_key(void);

// Actions, which you define. They must not call the functions below.
void gate_do_lift(void);

unsigned char gate_state;

// Call this once, before any event.
void gate_start(void) {
  gate_state = 0;
}

void gate_on_push(void) {
  switch (gate_state) {
  case 0:
    if (gate_if_card() && gate_if_paid()) {
      goto case_0_1;
    }
    if (!gate_if_key()) {
      return;
    }
  case_0_1:
    gate_do_lift();
    gate_state = 1;
    return;
  }
}
