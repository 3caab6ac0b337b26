import ./helpers { rest, shower, usable_liters }

test "the mixing valve takes two thirds of a shower from a tank at 55 degrees" {
  expect hot_share(1_500, Tank.new()) == 1_000
}

test "after a short shower, the lower element reheats the tank and then stops" {
  var heater = Heater()
  shower(edit heater, 6)
  expect heater.powered() == :lower

  rest(edit heater, 60)
  expect heater.powered() == none
  expect usable_liters(heater) >= 260
}

test "a tank that was emptied recovers from the top down" {
  var heater = Heater()
  shower(edit heater, 60)
  expect usable_liters(heater) == 0 and heater.powered() == :upper

  rest(edit heater, 45)
  expect usable_liters(heater) is 90..=100 and heater.powered() == :lower

  rest(edit heater, 90)
  expect usable_liters(heater) >= 260 and heater.powered() == none
}
