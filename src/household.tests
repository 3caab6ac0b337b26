fn liters_on(day: Int) -> Int {
  var total = 0
  for step in day * steps_per_day..(day + 1) * steps_per_day { total += demand(step) }
  total / 1_000
}

test "days differ, and each takes a family's share of hot water" {
  days = List.filled_by(7, day => liters_on(day))
  expect days.all(liters => 120 <= liters <= 440)
  expect Set.of(days).size > 3
}

test "nobody draws water in the small hours" (day: u16, minute: u8) {
  expect demand(Int(day) * steps_per_day + Int(minute) * steps_per_minute) == 0
}

test "every habit and the tap at once are a flow that the tank can take" {
  habits_flow = Habit.all.sum(habit => habit.flow) * 1_000 / steps_per_minute
  expect Demand.of(habits_flow + tap_flow) is not none
}

test "a tap gives exactly what it was opened for" {
  var family = Household()
  family.open_tap(5)
  expect [family.draw(0), family.draw(1), family.draw(2), family.draw(3)]
    == [2_000, 2_000, 1_000, 0]
}
