import ./tank { steps_per_hour }

fn hour(number: Size) -> Window { Window { start: number * steps_per_hour, minutes: 60 } }

test "a window starts from the next step to seven days ahead" {
  var schedule = Schedule()
  expect schedule.book(Window { start: each(0, 100, 60_581), minutes: 1 }, 100) fails :out_of_range
  expect schedule.book(Window { start: each(101, 60_580), minutes: 1 }, 100) == 1
}

test "windows may touch, but may not share a minute" {
  var schedule = Schedule()
  _ = schedule.book(hour(2), 0)
  (minute, minutes) = each((61, 60), (179, 60), (120, 60), (130, 1), (1, 1_440))
  expect schedule.book(Window { start: minute * 6, minutes }, 0) fails :overlap
  expect schedule.book(hour(3), 0) == 2 and schedule.book(hour(1), 0) == 3
  expect schedule.open.map(entry => entry.id) == [3, 1, 2]
}

test "the records that are kept are those that closed last, whatever their ids" {
  var schedule = Schedule()
  _ = schedule.book(hour(1), 0)
  for _ in 0..100 { schedule.cancel(schedule.book(hour(2), 0)) }
  schedule.cancel(1)
  expect schedule.cancel(each(1, 3, 101)) fails :closed
  expect schedule.cancel(each(0, 2, 102)) fails :unknown_id
}
