# An electric kettle, whose heater and light work side by side.
chart kettle {
  state Off {
    on power -> On
  }

  parallel On {
    entry wake
    exit sleep
    on power -> Off

    state Heater {
      state Idle {
        on boil [has_water and not lid_open] -> Heating
        on boil / complain
      }
      state Heating {
        entry heat_on
        exit heat_off
        on power -> Idle  # The first press only stops the heating.
        on tick [boiling] -> Idle / chime
      }
    }

    state Light {
      state Dark { on lamp -> Lit }
      state Lit {
        entry light_on
        exit light_off
        on lamp -> Dark
      }
    }
  }

  # This acts just like Off, so the two get one number.
  state Tripped {
    on power -> On
  }

  on tick [overheated] -> Tripped
}
