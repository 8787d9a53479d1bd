chart washer {
  state Select { on start -> Run afresh }
  state Run {
    history
    entry lock; exit unlock
    on pause -> Paused
    state Fill { entry open_valve; exit close_valve; on tick [full] -> Wash }
    state Wash { entry drum_on; exit drum_off }
  }
  state Paused { on start -> Run; on cancel -> Select }
}
