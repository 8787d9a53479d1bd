// Drives the code that's generated from kettle.chart, with printing in place of the hardware.
#include <stdio.h>

#include "kettle.c"

static bool has_water, boiling, overheated;

bool kettle_if_has_water(void) { return has_water; }
bool kettle_if_lid_open(void) { return false; }
bool kettle_if_boiling(void) { return boiling; }
bool kettle_if_overheated(void) { return overheated; }

#define ACTION(name) void kettle_do_##name(void) { printf(" " #name); }
ACTION(wake) ACTION(sleep) ACTION(complain) ACTION(chime)
ACTION(heat_on) ACTION(heat_off) ACTION(light_on) ACTION(light_off)

#define SEND(event) (printf(#event ":"), kettle_on_##event(), printf(" -> %d\n", kettle_state))

int main(void) {
  kettle_start();
  SEND(power);
  SEND(boil);
  has_water = true;
  SEND(boil);
  SEND(lamp);
  SEND(power);
  SEND(boil);
  boiling = true;
  SEND(tick);
  SEND(boil);
  boiling = false;
  overheated = true;
  SEND(tick);
  return 0;
}
