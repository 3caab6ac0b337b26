// A pause that's booked ahead, and the record of what it delivered.
import ./controller { Controller, Event }
import ./heater { Heater }
import ./promises
import ./requests { BookingId, EventKind, Minutes, steps_in }

const preheat_lead_steps = steps_in(120)

// After an obstacle, a pause waits for these, so that it isn't cut again at once.
const retry_spare_liters = 50
const retry_wait_steps = steps_in(15)

// Times are in steps since midnight on the first day.
pub data Window { start: Size, minutes: Minutes }

// The first moment that's no longer in the window.
pub fn Window.end(self) -> Int { @start + steps_in(@minutes) }

pub fn Window.overlaps(self, other: Window) -> Bool {
  @start < other.end() and other.start < @end()
}

// A booking is open in the first two stages, and closed in the rest.
pub type Stage = waiting | active | done | cancelled | overridden

pub data Booking {
  id: BookingId,
  window: Window,
  stage: Stage = :waiting,
  has_preheated: Bool = false,
  was_pausing: Bool = false,  // when it last looked at the heater
  last_cut_at: Size? = none,

  // What it has delivered.
  paused_steps: Size = 0,
  cuts: Size = 0,
  preheat_joules: Int = 0,
  window_joules: Int = 0,
}

// Whether it was cancelled with nothing to settle. A step's heat is none or over 12 watt-hours, so
// no joules hide behind a reported 0.
pub fn Booking.is_empty(self) -> Bool {
  @stage is :cancelled
    and @paused_steps == 0
    and @cuts == 0
    and @preheat_joules == 0
    and @window_joules == 0
}

fn Booking.owns(self, event: Event?, kind: EventKind) -> Bool {
  event?.booking == @id and event?.kind == kind
}

// Counts a step, in which this event was under way and the elements gave this much heat.
pub fn Booking.record_step(edit self, event: Event?, joules: Int) {
  if @stage is :active { @window_joules += joules }
  if @owns(event, :pause) { @paused_steps += 1 }
  if @owns(event, :preheat) { @preheat_joules += joules }
}

// Where an open booking has got to. It's `ahead` and then `opening`, and from there on it goes
// between the other two.
type Phase =
  | ahead    // Its window hasn't started.
  | opening  // Its window has started, and it has yet to try its pause.
  | pausing  // Its own pause was under way when it last looked at the heater.
  | held_up  // An obstacle prevented or cut its pause.

fn Booking.phase(self, now: Size) -> Phase {
  if now < @window.start { return :ahead }
  if @stage is :waiting { return :opening }
  if @was_pausing { :pausing } else { :held_up }
}

// Does the one job that its phase has: it starts its preheat, opens its window, notices a cut or
// tries its pause again. This is for the earliest open booking.
pub fn Booking.follow(edit self, edit heater: Heater, now: Size) {
  require now < @window.end()

  // Unless it's pausing already, it starts nothing but its first pause and what's owed.
  spec was = old self
  spec device = old heater.controller
  spec is_preheat_owed = promises.is_owed_a_preheat(was, device, now)
  claim identical(heater, old heater)
    or promises.is_own(device.event, :pause, was)
    or is_preheat_owed
    or (was.stage is :waiting and now >= @window.start)
    or promises.is_owed_a_retry(was, device, now)

  // So it preheats once at most.
  claim @has_preheated == (was.has_preheated or is_preheat_owed)

  match @phase(now) {
    :ahead => if @is_preheat_due(heater.controller, now) { @try_preheat(edit heater, now) }
    :opening => @open_window(edit heater, now)
    :pausing => if @is_cut(heater.controller) { @record_cut(now) }
    :held_up => if @is_retry_due(heater.controller, now) { @try_pause(edit heater, now) }
  }
}

fn Booking.is_preheat_due(self, controller: Controller, now: Size) -> Bool {
  @window.start - now <= preheat_lead_steps and not @has_preheated and controller.event is none
}

fn Booking.try_preheat(edit self, edit heater: Heater, now: Size) {
  @has_preheated = heater.request(:start(:preheat, @window.start - now), @id) is :accepted
}

fn Booking.open_window(edit self, edit heater: Heater, now: Size) {
  @stage = :active
  @try_pause(edit heater, now)
}

fn Booking.try_pause(edit self, edit heater: Heater, now: Size) {
  @was_pausing = heater.request(:start(:pause, @window.end() - now), @id) is :accepted
}

// A caller that ended the pause would have closed the booking, so only an obstacle can have.
fn Booking.is_cut(self, controller: Controller) -> Bool { not @owns(controller.event, :pause) }

fn Booking.record_cut(edit self, now: Size) {
  @was_pausing = false
  @last_cut_at = now
  @cuts += 1
}

fn Booking.is_retry_due(self, controller: Controller, now: Size) -> Bool {
  if @last_cut_at is some(cut_at) and now - cut_at < retry_wait_steps { return false }
  controller.readings.usable_ml() >= (controller.minimum + retry_spare_liters) * 1_000
}
