import ./helpers { shower }
import ./requests { steps_in }

test "a second pause that ends as the first did still changes the headline" {
  var heater = Heater(), headlines = List<Headline>()
  for _ in 0..2 {
    _ = heater.request(:start(:pause, steps_in(5)))
    _ = heater.request(:resume)
    headlines.push(headline(heater))
  }

  expect headlines[0] != headlines[1]
}

expect time_of_day(steps_per_day - 1) == "23:59"
expect time_of_day(steps_per_day + 65 * steps_per_minute) == "01:05"

expect ending_name(:resumed) == "resumed"

test "layers are listed from the top down" {
  var heater = Heater()
  shower(edit heater, 1)
  expect layers(heater).starts_with("54.9 ") and layers(heater).ends_with(" 40.5")
}

test "the status shows the element that has power, even if it wasn't switched on" {
  var state = State()
  state.heater.damage(:stuck_relay)
  expect status(state).contains(" element=lower ")
}
