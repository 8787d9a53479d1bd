chart lamp {
  state Off { on press [charged] -> On }
  state On {
    entry light; exit darken
    on press -> Off
    state Dim { on press [held] -> Bright }
    state Bright { entry boost; exit relax }
  }
}
