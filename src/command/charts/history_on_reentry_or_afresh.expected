// Generated by flatchart. Edit the chart `menu`, and not this file.
//
// State  Active in the chart (line)
//     0  Open.Sound (10)
//     1  Open.Clock (9)

#include <stdbool.h>

// Actions, which you define. They must not call the functions below.
void menu_do_show(void);
void menu_do_hide(void);
void menu_do_clear(void);
void menu_do_clock_in(void);
void menu_do_clock_out(void);
void menu_do_sound_in(void);
void menu_do_sound_out(void);

unsigned char menu_state;

// Call this once, before any event.
void menu_start(void) {
  menu_do_show();
  menu_do_sound_in();
  menu_state = 0;
}

void menu_on_redraw(void) {
  switch (menu_state) {
  case 0:
    menu_do_sound_out();
    menu_do_hide();
    menu_do_clear();
    menu_do_show();
    menu_do_sound_in();
    return;
  case 1:
    menu_do_clock_out();
    menu_do_hide();
    menu_do_clear();
    menu_do_show();
    menu_do_clock_in();
    return;
  }
}

void menu_on_home(void) {
  switch (menu_state) {
  case 0:
    menu_do_sound_out();
    menu_do_hide();
    menu_do_show();
    menu_do_sound_in();
    return;
  case 1:
    menu_do_clock_out();
    menu_do_hide();
    menu_do_show();
    menu_do_sound_in();
    menu_state = 0;
    return;
  }
}

void menu_on_jump(void) {
  switch (menu_state) {
  case 0:
    menu_do_sound_out();
    menu_do_hide();
    menu_do_show();
    menu_do_clock_in();
    menu_state = 1;
    return;
  case 1:
    menu_do_clock_out();
    menu_do_hide();
    menu_do_show();
    menu_do_clock_in();
    return;
  }
}

void menu_on_back(void) {
  switch (menu_state) {
  case 1:
    menu_do_clock_out();
    menu_do_hide();
    menu_do_show();
    menu_do_clock_in();
    return;
  }
}
