chart fan {
  parallel On {
    history deep
    on power -> Off
    state Motor {
      state Slow { entry slow; on speed -> Fast }
      state Fast { entry fast }
    }
    state Lamp {
      state Dark { entry dark; on light -> Lit }
      state Lit { entry lit }
    }
  }
  state Off { on power -> On; on night -> Slow }
}
