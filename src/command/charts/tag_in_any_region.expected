// Generated by flatchart. Edit the chart `lamp`, and not this file.
//
// State  Active in the chart (line)
//     0  Off (2)
//     1  On.Level.Dim (6), On.Radio.Quiet (10)
//     2  On.Level.Bright (7), On.Radio.Quiet (10)
//     3  On.Level.Dim (6), On.Radio.Sending (11)
//     4  On.Level.Bright (7), On.Radio.Sending (11)

#include <stdbool.h>

// Actions, which you define. They must not call the functions below.
void lamp_do_boost(void);
void lamp_do_relax(void);
void lamp_do_send(void);
void lamp_do_note(void);

unsigned char lamp_state;

// Call this once, before any event.
void lamp_start(void) {
  lamp_state = 0;
}

void lamp_on_press(void) {
  switch (lamp_state) {
  case 0:
    lamp_state = 1;
    return;
  case 1:
  case 3:
    lamp_state = 0;
    return;
  case 2:
  case 4:
    lamp_do_relax();
    lamp_state = 0;
    return;
  }
}

void lamp_on_turn(void) {
  switch (lamp_state) {
  case 1:
    lamp_do_boost();
    lamp_state = 2;
    return;
  case 2:
    lamp_do_relax();
    lamp_state = 1;
    return;
  case 3:
    lamp_do_boost();
    lamp_state = 4;
    return;
  case 4:
    lamp_do_relax();
    lamp_state = 3;
    return;
  }
}

void lamp_on_link(void) {
  switch (lamp_state) {
  case 1:
    lamp_do_send();
    lamp_state = 3;
    return;
  case 2:
    lamp_do_send();
    lamp_state = 4;
    return;
  }
}

void lamp_on_sent(void) {
  switch (lamp_state) {
  case 3:
    lamp_do_note();
    lamp_state = 1;
    return;
  case 4:
    lamp_do_note();
    lamp_state = 2;
    return;
  }
}

// Tags. Unlike the functions above, these may be called from a guard or an action.
bool lamp_is_hungry(void) {
  switch (lamp_state) {
  case 2:
  case 3:
  case 4:
    return true;
  }
  return false;
}

bool lamp_is_sending(void) {
  switch (lamp_state) {
  case 3:
  case 4:
    return true;
  }
  return false;
}

bool lamp_is_awake(void) {
  switch (lamp_state) {
  case 1:
  case 2:
  case 3:
  case 4:
    return true;
  }
  return false;
}
