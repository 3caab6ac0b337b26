// The bookings that are open, and those that closed last.
import bytes { Bytes }
import ./booking { Booking, Stage, Window }
import ./controller { Event, is_obstructed, waits_as_due }
import ./heater { Heater }
import ./promises
import ./requests { BookingId }
import ./tank { steps_per_day }

const max_steps_ahead = 7 * steps_per_day
const max_open = 20
const max_closed_per_kind = 100  // The two kinds of record are the empty ones and the others.

// Why a booking can't be made or cancelled.
pub type Refusal =
  | out_of_range  // The window has started, or is too far ahead.
  | overlap
  | too_many
  | unknown_id
  | closed

pub type Schedule {
  pub readonly open: List<Booking> = [],    // earliest window first
  pub readonly closed: List<Booking> = [],  // in the order that they closed
  pub readonly last_id: BookingId = 0,
}
  claim @open.size <= 20 and @closed.size <= 200
  claim @closed.count(entry => promises.is_empty(entry)) <= 100
  claim @closed.count(entry => not promises.is_empty(entry)) <= 100
  claim every entry in @open { entry.stage is :waiting | :active and entry.id <= @last_id }
  claim every entry in @closed {
    entry.stage is not :waiting | :active and entry.id <= @last_id
  }

  // Open windows are in order, and share no time.
  // allow(slow-guard): the first claim keeps the lists short
  claim every j in 0..@open.size {
    every i in 0..j { @open[i].window.end() <= @open[j].window.start }
  }

  // No two bookings have the same id, and none is given twice.
  claim has_distinct_ids(@open) and has_distinct_ids(@closed)
  // allow(slow-guard): the first claim keeps the lists short
  claim every entry in @open { @closed.all(other => other.id != entry.id) }
  claim every method { @last_id >= old @last_id }

  // **Records.** A closed one never changes, and is only dropped as the oldest of 100 of its kind,
  // when one more of that kind closes. So an empty one never pushes out one that isn't.
  claim every method {
    every at, entry in old @closed {
      @closed.has(entry)
        or (promises.is_pushed_out(at, old @closed, @closed) and @find(entry.id) is none)
    }
  }

  // No open booking is lost, and only a step adds to its seconds or its heat.
  claim every method except [record_step] { promises.all_count_a_step(old self, self, none, 0) }

pub Schedule is Bytes

// This is for the claims.
fn has_distinct_ids(entries: [Booking]) -> Bool {
  every j in 0..entries.size {
    every i in 0..j { entries[i].id != entries[j].id }
  }
}

pub fn Schedule.new() -> Schedule { Schedule {} }

pub fn Schedule.find(self, id: BookingId) -> Booking? {
  claim every entry in @open + @closed {
    if entry.id == id { result == entry }
  }

  @open.first_where(entry => entry.id == id) else @closed.first_where(entry => entry.id == id)
}

pub fn Schedule.book(edit self, window: Window, now: Size) -> BookingId {
  spec end = window.start + window.minutes * 6
  spec is_free = every entry in old @open {
    end <= entry.window.start or entry.window.start + entry.window.minutes * 6 <= window.start
  }

  claim succeeds
    == (0 < (window.start - now) * 10 <= 7 * 86_400 and is_free and old @open.size < 20)
  claim if succeeds {
    result == old @last_id + 1 and @open.has(Booking { id: result, window })
  }

  claim if fails { identical(self, old self) }

  if not (now < window.start <= now + max_steps_ahead) { fail Refusal.out_of_range }
  if @open.any(entry => entry.window.overlaps(window)) { fail Refusal.overlap }
  if @open.size >= max_open { fail Refusal.too_many }

  @last_id += 1
  at = @open.find_where(entry => entry.window.start > window.start) else @open.size
  @open.insert(at, Booking { id: @last_id, window })
  @last_id
}

pub fn Schedule.cancel(edit self, id: BookingId) {
  at = @open.find_where(entry => entry.id == id) else {
    fail if @find(id) is none { Refusal.unknown_id } else { Refusal.closed }
  }

  @close(at, :cancelled)
}

// Closes the booking whose window this is, if there is one.
pub fn Schedule.override(edit self) {
  if @open.first()?.stage == :active { @close(0, :overridden) }
}

pub fn Schedule.record_step(edit self, event: Event?, joules: Int) {
  claim @open.size == old @open.size
  claim every at in 0..@open.size {
    promises.counts_a_step((old @open)[at], @open[at], event, joules)
      and @open[at].stage == (old @open)[at].stage
  }

  for edit entry in @open { entry.record_step(event, joules) }
}

// Does what the bookings call for at this time. Only the earliest one can call for anything.
pub fn Schedule.follow(edit self, edit heater: Heater, now: Size) {
  // It never ends an event but by starting a booking's, and can't pass one off as a caller's.
  claim heater.controller.event == old heater.controller.event
    or heater.controller.event?.booking is not none

  // It only ends a wait by starting an event, and leaves the delay alone.
  claim identical(heater, old heater) or heater.controller.event is not none
  claim waits_as_due(old heater.controller, heater.controller, 0)
  claim heater.controller.delay_minutes == old heater.controller.delay_minutes

  spec is_ready = promises.stages_are_nearly_true(old self, now)
    and promises.is_called_for(old heater.controller.event, old self, now)
  claim if is_ready { promises.stages_are_true(self, now) }
  claim if is_ready { promises.is_called_for(heater.controller.event, self, now) }
  claim if is_ready { promises.nothing_is_owed(self, heater.controller, now) }
  claim if is_ready and not is_obstructed(heater.controller, :pause) {
    every entry in old @open {
      if entry.stage is :waiting and entry.window.start == now {
        promises.is_own(heater.controller.event, :pause, entry)
      }
    }
  }

  if @open.first() is some(first) and first.window.end() <= now { @close(0, :done) }
  if edit @open.first() is some(first) { first.follow(edit heater, now) }
}

// Makes an open booking the newest record. If its kind has no more room, the oldest of those goes.
fn Schedule.close(edit self, at: Size, stage: Stage) {
  require at < @open.size, stage is :done | :cancelled | :overridden

  record = Booking { ..@open.remove(at), stage }
  same_kind = @closed.filter(entry => entry.is_empty() == record.is_empty())
  if same_kind.size >= max_closed_per_kind and @closed.find(same_kind[0]) is some(oldest) {
    _ = @closed.remove(oldest)
  }

  @closed.push(record)
}
