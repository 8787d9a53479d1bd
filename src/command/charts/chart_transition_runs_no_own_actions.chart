chart pump {
  entry init_hardware
  exit power_down
  state Idle { on go -> Running }
  state Running { entry motor_on; exit motor_off }
  state Fault { entry alarm }
  on jam -> Fault / log_jam
}
