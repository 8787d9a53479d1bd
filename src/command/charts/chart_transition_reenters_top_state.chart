chart fan {
  entry boot
  exit halt
  parallel On {
    entry wake; exit sleep
    state Motor {
      state Slow { entry slow_in; exit slow_out }
      state Fast { entry fast_in; exit fast_out }
    }
    state Lamp { entry lamp_in; exit lamp_out }
  }
  on boost [hot] -> Fast / note
}
