chart kettle {
  state Idle { on boil [has_water] -> Heating }
  state Heating { tag busy, hot; entry heat_on; exit heat_off; on tick [boiling] -> Cooling }
  state Cooling { tag hot; on tick [cool] -> Idle / chime }
}
