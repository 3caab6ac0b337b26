import ./sensors
import ./tank { steps_per_day }

test "an ordinary week has no cold shower, and takes about 12 kilowatt-hours a day" {
  var state = State()
  for _ in 0..7 * steps_per_day {
    state.advance(1)
    expect tank.temperature_of(state.heater.tank.hottest()) >= sensors.shower_temperature
  }

  expect state.heater.tank.heated / 3_600_000 / 7 is 10..=13
}
