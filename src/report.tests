test "a second pause that ends as the first did still changes the headline" {
  var heater = Heater(), headlines = List<Headline>()
  for _ in 0..2 {
    _ = heater.request(:start(:pause, 5))
    _ = heater.request(:resume)
    headlines.push(headline(heater))
  }

  expect headlines[0] != headlines[1]
}

expect time_of_day(steps_per_day - 1) == "23:59"
expect time_of_day(steps_per_day + 65 * steps_per_minute) == "01:05"
