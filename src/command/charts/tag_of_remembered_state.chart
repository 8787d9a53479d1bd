chart washer {
  state Run {
    history
    tag running
    on pause -> Paused
    state Fill { entry open_valve; on full -> Spin }
    state Spin { tag spinning; entry drum_on }
  }
  state Paused { on start -> Run }
}
