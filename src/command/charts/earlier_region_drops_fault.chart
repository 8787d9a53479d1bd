chart heater {
  parallel On {
    state Lamp {
      state Dark { on tick [due] -> Lit }
      state Lit { entry lamp_on }
    }
    state Watch { on tick [overheated] -> Fault }
  }
  state Fault { entry cut_off }
}
