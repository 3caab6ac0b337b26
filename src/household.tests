fn liters_on(day: Int) -> Int {
  var total = 0
  for step in day * steps_per_day..(day + 1) * steps_per_day { total += demand(step) }
  total / 1_000
}

test "days differ, and each takes a family's share of hot water" {
  days = List.filled_by(7, day => liters_on(day))
  expect days.all(liters => 120 <= liters <= 440)
  expect Set.of(days).size > 3
}

test "nobody draws water in the small hours" (day: u16, minute: u8) {
  expect demand(Int(day) * steps_per_day + Int(minute) * steps_per_minute) == 0
}

test "every habit at once is a flow that the tank can take" {
  expect Habit.all.sum(habit => habit.flow) * 1_000 / steps_per_minute <= tank.layer_ml
}
