// Generated by flatchart. Edit the chart `reader`, and not this file.
//
// State  Active in the chart (line)
//     0  Wait (2)
//     1  tag (3)

#include <stdbool.h>

// Guards, which you define. They must have no side effects.
bool reader_if_tag(void);

// Actions, which you define. They must not call the functions below.
void reader_do_tag(void);

unsigned char reader_state;

// Call this once, before any event.
void reader_start(void) {
  reader_state = 0;
}

void reader_on_tag(void) {
  switch (reader_state) {
  case 0:
    if (reader_if_tag()) {
      reader_do_tag();
      reader_state = 1;
      return;
    }
    return;
  }
}

void reader_on_gone(void) {
  switch (reader_state) {
  case 1:
    reader_state = 0;
    return;
  }
}

// Tags. Unlike the functions above, these may be called from a guard or an action.
bool reader_is_tag(void) {
  switch (reader_state) {
  case 1:
    return true;
  }
  return false;
}

bool reader_is_seen(void) {
  switch (reader_state) {
  case 1:
    return true;
  }
  return false;
}

bool reader_is_Wait(void) {
  switch (reader_state) {
  case 1:
    return true;
  }
  return false;
}
