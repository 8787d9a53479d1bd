chart menu {
  state Open {
    history
    initial Sound
    entry show; exit hide
    on redraw -> Open / clear
    on home -> Open afresh
    on jump -> Clock
    state Clock { entry clock_in; exit clock_out; on back -> Open }
    state Sound { entry sound_in; exit sound_out }
  }
}
