chart oven {
  entry boot
  exit halt
  state Bake { exit heat_off; on stop [busy] / refuse }
  state Rest { entry vent }
  on stop -> Rest
  on ping / pong
}
