fn choice(upper: Temperature, lower: Temperature, running: Element?) -> Element? {
  var readings = sensors.read(tank.Tank.new())
  readings.temperatures[Element.upper.layer] = upper
  readings.temperatures[Element.lower.layer] = lower
  choose(normal_target, readings, running, Set())
}

test "an element starts below 50 degrees, and runs until 55" {
  expect choice(550, 500, none) == none
  expect choice(550, 499, none) == :lower
  expect choice(550, 549, :lower) == :lower
  expect choice(550, 550, :lower) == none
}

test "the upper element takes over when the top gets cool, and hands back when it's hot" {
  expect choice(500, 100, :lower) == :lower
  expect choice(499, 100, :lower) == :upper
  expect choice(549, 100, :upper) == :upper
  expect choice(550, 100, :upper) == :lower
  expect choice(550, 549, :upper) == :lower
  expect choice(550, 550, :upper) == none
}
