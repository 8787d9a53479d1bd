// Generated by flatchart. Edit the chart `radio`, and not this file.
//
// State  Active in the chart (line)
//     0  On.Scan (6)

#include <stdbool.h>

// Actions, which you define. They must not call the functions below.
void radio_do_boot(void);
void radio_do_halt(void);
void radio_do_wake(void);
void radio_do_sleep(void);
void radio_do_seek(void);
void radio_do_clear(void);

unsigned char radio_state;

// Call this once, before any event.
void radio_start(void) {
  radio_do_boot();
  radio_do_wake();
  radio_do_seek();
  radio_state = 0;
}

void radio_on_retune(void) {
  switch (radio_state) {
  case 0:
    radio_do_sleep();
    radio_do_wake();
    radio_do_seek();
    return;
  }
}

void radio_on_reset(void) {
  switch (radio_state) {
  case 0:
    radio_do_sleep();
    radio_do_clear();
    radio_do_wake();
    radio_do_seek();
    return;
  }
}
