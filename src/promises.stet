// What bookings promise, in words for the claims. The figures are written out from README.md, and
// kept apart from the code that they check. Times are in steps of ten seconds.
import ./booking { Booking }
import ./controller { Controller, Event, is_obstructed }
import ./requests { EventKind }
import ./schedule { Schedule }

spec fn end_of(entry: Booking) -> Int { entry.window.start + entry.window.minutes * 6 }

pub spec fn is_own(event: Event?, kind: EventKind, entry: Booking) -> Bool {
  event is some(running) and running.kind == kind and running.booking == entry.id
}

// A pause is inside the window, and lasts to its end. A preheat is in the 120 minutes before the
// window, and lasts to its start.
pub spec fn fits(event: Event, entry: Booking, now: Int) -> Bool {
  start = entry.window.start
  event.booking == entry.id and match event.kind {
    :pause => start <= now < end_of(entry) and now + event.steps_left == end_of(entry)
    :preheat => start - 120 * 6 <= now < start and now + event.steps_left == start
  }
}

// Any event is a caller's, or else fits a booking that's still open.
pub spec fn is_called_for(event: Event?, bookings: Schedule, now: Int) -> Bool {
  running = event else return true
  running.booking is none or any entry in bookings.open { fits(running, entry, now) }
}

// An open booking is active exactly in its window, and none is open after that.
pub spec fn stages_are_true(bookings: Schedule, now: Int) -> Bool {
  every entry in bookings.open {
    now < end_of(entry) and (entry.stage is :active) == (entry.window.start <= now)
  }
}

// The same, but a window that starts or ends just now may not have been noticed yet.
pub spec fn stages_are_nearly_true(bookings: Schedule, now: Int) -> Bool {
  every entry in bookings.open {
    if entry.stage is :active {
      entry.window.start <= now <= end_of(entry)
    } else {
      now <= entry.window.start
    }
  }
}

pub spec fn is_owed_a_preheat(entry: Booking, device: Controller, now: Int) -> Bool {
  0 < entry.window.start - now <= 120 * 6
    and not entry.has_preheated
    and device.event is none
    and not is_obstructed(device, :preheat)
}

pub spec fn is_owed_a_retry(entry: Booking, device: Controller, now: Int) -> Bool {
  entry.window.start <= now
    and not is_own(device.event, :pause, entry)
    and not is_obstructed(device, :pause)
    and device.readings.usable_ml() - device.minimum * 1_000 >= 50_000
    and (entry.last_cut_at is none
      or (entry.last_cut_at is some(cut_at) and now >= cut_at + 15 * 6))
}

pub spec fn nothing_is_owed(bookings: Schedule, device: Controller, now: Int) -> Bool {
  earliest = bookings.open.first() else return true
  not is_owed_a_preheat(earliest, device, now) and not is_owed_a_retry(earliest, device, now)
}

// Whether an open booking's record has counted a step that had this event and this much heat.
pub spec fn counts_a_step(was: Booking, now: Booking, event: Event?, joules: Int) -> Bool {
  now.id == was.id
    and now.window == was.window
    and now.paused_steps - was.paused_steps == (if is_own(event, :pause, was) { 1 } else { 0 })
    and now.preheat_joules - was.preheat_joules
      == (if is_own(event, :preheat, was) { joules } else { 0 })
    and now.window_joules - was.window_joules == (if was.stage is :active { joules } else { 0 })
}

// Whether each booking that was open has counted that step, even if it has closed since.
pub spec fn all_count_a_step(was: Schedule, now: Schedule, event: Event?, joules: Int) -> Bool {
  every entry in was.open {
    now.open.any(later => counts_a_step(entry, later, event, joules))
      or now.closed.any(later => counts_a_step(entry, later, event, joules))
  }
}

pub spec fn is_empty(entry: Booking) -> Bool {
  entry.stage is :cancelled
    and (entry.paused_steps, entry.cuts, entry.preheat_joules, entry.window_joules) == (0, 0, 0, 0)
}

// Whether the record at this position was the oldest of 100 of its kind, and another has closed.
pub spec fn is_pushed_out(at: Int, was: [Booking], now: [Booking]) -> Bool {
  newest = now.last() else return false
  0 <= at < was.size
    and is_empty(was[at]) == is_empty(newest)
    and was.all(entry => entry.id != newest.id)
    and was.count(entry => is_empty(entry) == is_empty(newest)) == 100
    and every earlier in 0..at { is_empty(was[earlier]) != is_empty(newest) }
}
