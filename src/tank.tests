fn Tank.temperatures(self) -> List<Int> { @layers.map(heat => temperature_of(heat)) }

fn Tank.draw_liters(edit self, liters: Int) {
  for _ in 0..liters { @draw(1_000) }
}

fn cold_tank() -> Tank {
  var water = Tank.new()
  for _ in 0..layer_count { water.draw(layer_ml) }
  water
}

test "drawing a whole layer moves every layer up by one" {
  var water = Tank.new()
  water.draw(layer_ml)
  expect water.temperatures() == [100] + List.filled(11, 550)
  expect water.used == 450 * joules_per_tenth
}

test "a long shower cools the bottom of the tank and leaves the top hot" {
  var water = Tank.new()
  water.draw_liters(64)
  expect water.temperatures()[0] < 120
  expect water.temperatures()[11] >= 549
}

test "an hour of the lower element warms the 176 liters above it evenly, by 22 degrees" {
  var water = cold_tank()
  for _ in 0..steps_per_hour { water.heat(:lower) }

  // One step of an element adds 0.7 degrees to a layer, so the layers differ by that much.
  expect water.temperatures() == [100] + List.filled(3, 314) + List.filled(8, 321)
  expect water.heated == 4_500 * 3_600
}

test "the upper element warms only the top four layers" {
  var water = cold_tank()
  for _ in 0..30 * steps_per_minute { water.heat(:upper) }
  expect water.temperatures() == List.filled(8, 100) + List.filled(4, 402)
}

test "a tank that's left for a day loses about 1.5 kilowatt-hours" {
  var water = Tank.new()
  for _ in 0..steps_per_day { water.cool() }
  expect water.lost / 3_600 is 1_400..=1_500
  expect water.temperatures() == List.filled(12, 485)
}

test "cold water warms toward the room" {
  var water = cold_tank()
  for _ in 0..steps_per_day { water.cool() }
  expect water.temperatures() == List.filled(12, 113)
}

test "a leak takes heat from the bottom layer alone" {
  var water = Tank.new()
  water.leak(layer_ml / 2)
  expect water.temperatures() == [325] + List.filled(11, 550)
  expect water.lost == 225 * joules_per_tenth
}
