chart pump {
  tag powered
  state Rest { on go -> Work / motor_on }
  state Work { on stop -> Rest / motor_off }
  state Service { tag open }
}
