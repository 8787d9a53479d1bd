// Generated by flatchart. Edit the chart `pump`, and not this file.
//
// State  Active in the chart (line)
//     0  Idle (4)
//     1  Running (5)
//     2  Fault (6)

#include <stdbool.h>

// Actions, which you define. They must not call the functions below.
void pump_do_init_hardware(void);
void pump_do_power_down(void);
void pump_do_motor_on(void);
void pump_do_motor_off(void);
void pump_do_alarm(void);
void pump_do_log_jam(void);

unsigned char pump_state;

// Call this once, before any event.
void pump_start(void) {
  pump_do_init_hardware();
  pump_state = 0;
}

void pump_on_go(void) {
  switch (pump_state) {
  case 0:
    pump_do_motor_on();
    pump_state = 1;
    return;
  }
}

void pump_on_jam(void) {
  switch (pump_state) {
  case 0:
    pump_do_log_jam();
    pump_do_alarm();
    pump_state = 2;
    return;
  case 1:
    pump_do_motor_off();
    pump_do_log_jam();
    pump_do_alarm();
    pump_state = 2;
    return;
  case 2:
    pump_do_log_jam();
    pump_do_alarm();
    return;
  }
}
