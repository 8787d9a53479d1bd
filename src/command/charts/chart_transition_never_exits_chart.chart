chart radio {
  entry boot
  exit halt
  state On {
    entry wake; exit sleep
    state Scan { entry seek }
    on retune -> Scan
  }
  on reset -> On / clear
}
