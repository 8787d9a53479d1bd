chart gate {
  state Shut { on push [card and paid or key] -> Open }
  state Open { entry lift }
}
