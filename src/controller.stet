// The heater's decisions. It knows the tank only through the sensors.
part controller_formats

import bytes { Bytes }
import ./diagnosis { Diagnosis }
import ./presence
import ./requests { Answer, BookingId, DelayMinutes, Ending, EventKind, Obstacle, Request }
import ./sensors { Readings }
import ./tank { Element, Temperature, steps_per_minute }
import ./thermostat
import ./vacation { Vacation }

// In liters of shower water. The thermostat keeps more than the largest minimum in the tank, so
// any minimum can be met.
pub type Minimum = Int where 0 <= it <= 200

pub data Event {
  kind: EventKind,
  steps_left: Size,
  booking: BookingId? = none,  // the one that started it, unless a caller did
}

pub type Controller {
  pub readonly readings: Readings,

  // A pause doesn't look ahead, so this starts high enough for the showers that come as one ends.
  pub readonly minimum: Minimum = 120,

  pub readonly event: Event? = none,
  pub readonly events_started: Size = 0,
  pub readonly last_ending: Ending? = none,  // of the latest event, once it has ended
  pub readonly vacation: Vacation = Vacation(),
  pub readonly diagnosis: Diagnosis = Diagnosis(),
  pub readonly element: Element? = none,  // the one that it has switched on

  // After a pause it waits before it heats, so that a fleet's heaters don't all start together.
  pub readonly delay_minutes: DelayMinutes = 0,
  pub readonly wait_steps_left: Size = 0,
}
  claim @event is none or @wait_steps_left == 0

pub fn Controller.new(readings: Readings) -> Controller { Controller { readings } }

pub fn Controller.is_paused(self) -> Bool { @event?.kind == :pause }

// Takes the readings at the end of a step.
pub fn Controller.step(edit self, readings: Readings) {
  claim carries_on(old self, self, 1)
  claim waits_as_due(old self, self, 1)
  claim @vacation.steps_left == max(old @vacation.steps_left - 1, 0)
  claim if @event is some(event) { not is_obstructed(self, event.kind) }
  claim @vacation.quiet_steps
    == if readings.outflow > 0 { 0 } else { old @vacation.quiet_steps + 1 }
  claim diagnosis.books_follow_the_readings(
    old @diagnosis,
    @diagnosis,
    diagnosis.joules_gained(old @readings, readings),
    readings,
    old @element,
  )
  claim diagnosis.alarms_follow_the_books(old @diagnosis, @diagnosis)
  claim identical(@readings, readings)
  claim if @element is some(on) { readings.at(on) < 700 }

  @diagnosis.step(@readings, readings, @element)
  @readings = readings
  @vacation.step(is_drawing: readings.outflow > 0)
  if @wait_steps_left > 0 { @wait_steps_left -= 1 }
  if @event is some(event) {
    if event.steps_left > 1 {
      @event = Event { ..event, steps_left: event.steps_left - 1 }
    } else {
      @end_event(:completed)
    }
  }

  @decide()
}

pub fn Controller.request(edit self, request: Request, booking: BookingId?) -> Answer {
  match request {
    :start(kind, steps) => {
      if @obstacle_to(kind) is some(obstacle) { return :declined(obstacle) }
      @event = Event { kind, steps_left: steps, booking }
      @events_started += 1
      @last_ending = none
      @wait_steps_left = 0

      // The caller counts on all the room that there is, so a preheat doesn't wait for the tank to
      // cool. If it's full already, `decide` switches this off again.
      if kind is :preheat and @element is none { @element = :lower }
    }
    :resume => @end_event(:resumed)
    :vacation(days) => @vacation.start(days)
    :home => @vacation.end()
    :stagger(minutes) => @delay_minutes = minutes
  }

  @decide()
  :accepted
}

pub fn Controller.set_minimum(edit self, minimum: Minimum) {
  @minimum = minimum
  @decide()
}

pub fn Controller.notice_reset(edit self) {
  @readings.is_tripped = false
  @decide()
}

pub fn Controller.clear_alarms(edit self) {
  @diagnosis = Diagnosis()
  @decide()
}

// Every method that changes something ends with this, so that the change takes effect at once.
fn Controller.decide(edit self) {
  if @event is some(event) and @obstacle_to(event.kind) is some(obstacle) {
    @end_event(:stopped(obstacle))
  }

  if @wait_steps_left > 0 and @household_needs_heat() { @wait_steps_left = 0 }

  @element = if @target() is some(target) {
    thermostat.choose(target, @readings, @element, @diagnosis.alarms)
  } else {
    none
  }
}

// Whatever would make it decline an event also ends one that's under way.
fn Controller.obstacle_to(self, kind: EventKind) -> Obstacle? {
  if @readings.is_tripped { return :tripped }
  if not @diagnosis.alarms.is_empty() { return :fault }
  match kind {
    :pause => if @is_short_of_water() { :low_water } else { none }
    :preheat => if @vacation.phase() is :off { none } else { :vacation }
  }
}

// The temperature to heat to, or none to let the tank cool.
fn Controller.target(self) -> Temperature? {
  if @readings.is_tripped or @vacation.phase() is :cooling { return none }
  if @wait_steps_left > 0 { return none }
  if @diagnosis.alarms.has(:lower_element) { return thermostat.upper_alone_target }
  event = @event else return thermostat.normal_target
  match event.kind {
    :pause => none
    :preheat => thermostat.preheat_target
  }
}

fn Controller.is_short_of_water(self) -> Bool { @readings.usable_ml() < @minimum * 1_000 }

// The showers come before a wait, whether the household is home or due back.
fn Controller.household_needs_heat(self) -> Bool {
  @vacation.phase() is not :cooling
    and (@is_short_of_water() or @diagnosis.alarms.has(:lower_element))
}

fn Controller.end_event(edit self, ending: Ending) {
  event = @event.take() else return
  @last_ending = ending
  if event.kind is :pause { @wait_steps_left = @delay_minutes * steps_per_minute }
}

// ## Words for the claims

// The obstacles as README.md lists them. This is kept apart from `obstacle_to`, which it checks.
pub spec fn stands_in_the_way(controller: Controller, obstacle: Obstacle, kind: EventKind) -> Bool {
  match obstacle {
    :tripped => controller.readings.is_tripped
    :fault => not controller.diagnosis.alarms.is_empty()
    :low_water => kind is :pause and controller.readings.usable_ml() < controller.minimum * 1_000
    :vacation => kind is :preheat and controller.vacation.steps_left > 0
  }
}

pub spec fn is_obstructed(controller: Controller, kind: EventKind) -> Bool {
  Obstacle.all.any(obstacle => stands_in_the_way(controller, obstacle, kind))
}

// Whether the event that was under way has gone on for this many steps, or has ended for a true
// reason, which is the one that's reported.
pub spec fn carries_on(before: Controller, after: Controller, steps: Int) -> Bool {
  (now, ending) = (after.event, after.last_ending)
  was = before.event else return now is none and ending == before.last_ending
  if steps > 0 and was.steps_left <= steps { return now is none and ending == :completed }
  if is_obstructed(after, was.kind) {
    now is none and ending is some(:stopped(cause)) and stands_in_the_way(after, cause, was.kind)
  } else {
    now is some(event)
      and event.kind == was.kind
      and event.booking == was.booking
      and event.steps_left == was.steps_left - steps
  }
}

// Whether the wait is what it should be after this many steps. An event or a need for heat leaves
// none, a pause that has just ended leaves the whole delay, and otherwise it only counts down.
pub spec fn waits_as_due(before: Controller, after: Controller, steps: Int) -> Bool {
  if after.event is not none or is_heat_needed(after) { return after.wait_steps_left == 0 }
  if before.event?.kind == :pause {
    return after.wait_steps_left * 10 == before.delay_minutes * 60
  }

  after.wait_steps_left == max(before.wait_steps_left - steps, 0)
}

// As README.md has it. This is kept apart from `household_needs_heat`, which it checks.
pub spec fn is_heat_needed(controller: Controller) -> Bool {
  is_short = controller.readings.usable_ml() < controller.minimum * 1_000
  (is_short or controller.diagnosis.alarms.has(:lower_element))
    and presence.is_home_or_due_back(controller.vacation)
}
