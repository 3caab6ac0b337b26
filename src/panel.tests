import ./requests { steps_in }

fn press(edit state: State, line: Str) -> Text {
  run(edit state, parse_action(line.words().list()))
}

test "raising the minimum above what's left ends a pause at once" {
  var state = State()
  _ = state.heater.request(:start(:pause, steps_in(600)))
  _ = press(edit state, "TAP 100")
  expect press(edit state, "ADVANCE 10").contains(" event=pause ")
  expect press(edit state, "MINIMUM 200").contains(" event=none event_left_s=0 ended=low_water ")
}

test "a household that's away draws nothing, until it's back" {
  var state = State()
  _ = press(edit state, "AWAY")
  expect press(edit state, "ADVANCE 1440").starts_with("OK day=2 time=00:00 ")
  expect state.heater.tank.used == 0

  _ = press(edit state, "BACK")
  _ = press(edit state, "ADVANCE 480")
  expect state.heater.tank.used > 0
}

test "numbers out of range are rejected" {
  expect parse(
    each("MINIMUM 201", "MINIMUM -1", "TAP 1001", "ADVANCE 10081", "TAP")
  ) fails :arguments
}

test "the reset button does nothing while the tank is still too hot" {
  var state = State()
  _ = press(edit state, "BREAK stuck_relay")
  expect press(edit state, "ADVANCE 180").contains(" tripped=yes")
  expect press(edit state, "RESET") == "DECLINED too_hot"
  expect state.heater.is_tripped
}

expect parse("BREAK window") fails :arguments
expect parse("STATUS") == :status
expect parse("STATUS now") fails :arguments
