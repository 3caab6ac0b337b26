import ./helpers { usable_liters }
import ./report
import ./sensors
import ./tank { steps_per_day, steps_per_hour }

test "an ordinary week has no cold shower, and takes about 12 kilowatt-hours a day" {
  var state = State()
  for _ in 0..7 * steps_per_day {
    state.advance(1)
    expect tank.temperature_of(state.heater.tank.hottest()) >= sensors.shower_temperature
  }

  expect state.heater.tank.heated / 3_600_000 / 7 is 10..=13
}

// How many days of a new heater's first week have any cold water, with this pause on each.
fn cold_days(start_hour: Int, hours: Int) -> Int {
  var state = State(), days = Set<Int>()
  for step in 0..7 * steps_per_day {
    if step % steps_per_day == start_hour * steps_per_hour {
      _ = state.request(:start(:pause, hours * steps_per_hour))
    }

    is_cold = tank.temperature_of(state.heater.tank.hottest()) < sensors.shower_temperature
    if is_cold and household.demand(step) > 0 { days.add(step / steps_per_day) }
    state.advance(1)
  }

  days.size
}

// A pause doesn't look ahead, so a very long one can still cost a shower.
test "whenever a daily pause starts, 8 hours costs no shower, and 12 does on under 2% of days" {
  set_time_limit(120s)
  (hours, most_days) = each((8, 0), (12, 3))
  var days = 0
  for start_hour in 0..24 { days += cold_days(start_hour, hours) }

  expect days <= most_days
}

// Returns whether the store would save this edit of a heater that has tripped and then cooled.
fn is_allowed(make_edit: fn(edit State)) -> Bool {
  var before = State()
  before.heater.damage(:stuck_relay)
  before.advance(steps_per_day)
  expect before.heater.is_tripped

  var after = copy before, tx = saved_state.fake_tx("", Moment.epoch())
  make_edit(edit after)
  saved_state.run_rules(before, after, edit tx)
  tx.broken_rule is none
}

test "the store refuses to clear a trip in any way but by the button" {
  expect is_allowed(state => { expect state.heater.press_reset() })
  expect is_allowed(state => state.heater.repair())
  expect not is_allowed(state => { state.heater = Heater() })
}

test "a booking is active from its window's first step, and done after its last" {
  var state = State()
  id = state.book(Window { start: 6, minutes: 1 })
  for (steps, stage) in [(5, "waiting"), (1, "active"), (5, "active"), (1, "done")] {
    state.advance(steps)
    expect state.schedule.find(id)?.stage.name == stage
  }
}

test "with the family home, four weeks of morning and evening pauses are all delivered whole" {
  var state = State()
  state.heater.set_minimum(100)  // At 120, low water cuts some of the morning pauses.
  for _ in 0..28 {
    for hour in [6, 17] {
      _ = state.book(Window { start: state.steps + hour * steps_per_hour, minutes: 240 })
    }

    state.advance(steps_per_day)
  }

  expect state.schedule.closed.size == 56
  for entry in state.schedule.closed {
    record = report.record(entry)
    expect record.contains(" state=done paused_s=14400 cuts=0 ")
      and record.ends_with(" window_wh=0")
  }
}

test "after 260 liters, a booked pause is cut again at 08:39, and starts again at 08:54" {
  var state = State(), changes = List<Text>()
  state.heater.set_minimum(100)
  state.household.is_away = true
  _ = state.book(Window { start: 6 * steps_per_hour, minutes: 240 })
  state.advance(6 * steps_per_hour)
  state.household.open_tap(260)
  for _ in 0..4 * steps_per_hour {
    was_paused = state.heater.controller.is_paused()
    state.advance(1)
    if state.heater.controller.is_paused() != was_paused {
      changes.push(report.status(state).words().list()[1])
    }
  }

  expect changes[1..] == ["time=07:05", "time=08:39", "time=08:54", "time=10:00"]
}

test "an obstacle in a window's last step is no cut, but one in the step before is" {
  (steps_of_leak, cuts) = each((50, 0), (51, 1))  // A leak takes 50 steps to find.
  var state = State()
  id = state.book(Window { start: 60, minutes: 10 })
  state.advance(120 - steps_of_leak)
  state.heater.damage(:leak)
  state.advance(steps_of_leak)
  expect state.schedule.find(id) is some(entry)
    and (entry.stage, entry.cuts, entry.paused_steps) == (:done, cuts, 60 - cuts)
}

test "only the try at a window's start needs no spare water" {
  (minimum, is_paused) = each((150, true), (200, false))
  var state = State()
  _ = state.request(:start(:pause, 90))
  _ = state.book(Window { start: 90, minutes: 10 })
  state.household.open_tap(90)
  state.advance(89)
  state.heater.set_minimum(minimum)
  state.advance(1)

  state.heater.set_minimum(150)
  state.follow_bookings()
  expect state.heater.controller.is_paused() == is_paused
}

// The family is home, and there are two windows a day for four weeks.
test "after each booked pause, heating starts just when the two-hour wait is up or water is short" {
  var state = State()
  state.heater.set_minimum(100)  // Then every pause lasts to its window's end.
  _ = state.request(:stagger(120))
  for day in 0..28 {
    for hour in [6, 17] {
      window = Window { start: day * steps_per_day + hour * steps_per_hour, minutes: 240 }
      _ = state.book(window)
      state.advance(window.end() - state.steps)
      for _ in 0..2 * steps_per_hour {
        if usable_liters(state.heater) < 100 { break }
        expect state.heater.powered() is none
        state.advance(1)
      }

      expect state.heater.powered() is not none and state.heater.controller.wait_steps_left == 0
    }
  }
}
