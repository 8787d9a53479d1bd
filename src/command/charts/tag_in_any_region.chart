chart lamp {
  state Off { on press -> On }
  parallel On {
    on press -> Off
    state Level {
      state Dim { on turn -> Bright }
      state Bright { tag hungry; entry boost; exit relax; on turn -> Dim }
    }
    state Radio {
      state Quiet { on link -> Sending }
      state Sending { tag sending, hungry; entry send; on sent -> Quiet / note }
    }
    tag awake
  }
}
