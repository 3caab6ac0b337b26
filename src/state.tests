import ./report
import ./sensors
import ./tank { steps_per_day, steps_per_hour }

test "an ordinary week has no cold shower, and takes about 12 kilowatt-hours a day" {
  var state = State()
  for _ in 0..7 * steps_per_day {
    state.advance(1)
    expect tank.temperature_of(state.heater.tank.hottest()) >= sensors.shower_temperature
  }

  expect state.heater.tank.heated / 3_600_000 / 7 is 10..=13
}

// Returns whether the store would save this edit of a heater that has tripped and then cooled.
fn is_allowed(make_edit: fn(edit State)) -> Bool {
  var before = State()
  before.heater.damage(:stuck_relay)
  before.advance(steps_per_day)
  expect before.heater.is_tripped

  var after = copy before, tx = saved_state.fake_tx("", Moment.epoch())
  make_edit(edit after)
  saved_state.run_rules(before, after, edit tx)
  tx.broken_rule is none
}

test "the store refuses to clear a trip in any way but by the button" {
  expect is_allowed(state => { expect state.heater.press_reset() })
  expect is_allowed(state => state.heater.repair())
  expect not is_allowed(state => { state.heater = Heater() })
}

test "a booking is active from its window's first step, and done after its last" {
  var state = State()
  id = state.book(Window { start: 6, minutes: 1 })
  for (steps, stage) in [(5, "waiting"), (1, "active"), (5, "active"), (1, "done")] {
    state.advance(steps)
    expect state.schedule.find(id)?.stage.name == stage
  }
}

test "with the family home, four weeks of morning and evening pauses are all delivered whole" {
  var state = State()
  for _ in 0..28 {
    for hour in [6, 17] {
      _ = state.book(Window { start: state.steps + hour * steps_per_hour, minutes: 240 })
    }

    state.advance(steps_per_day)
  }

  expect state.schedule.closed.size == 56
  for entry in state.schedule.closed {
    record = report.record(entry)
    expect record.contains(" state=done paused_s=14400 cuts=0 ")
      and record.ends_with(" window_wh=0")
  }
}
