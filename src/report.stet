// Words what the heater tells its callers.
import error
import ./booking { Booking }
import ./faults { Fault }
import ./heater { Heater }
import ./requests { Answer, Ending }
import ./schedule { Refusal, Schedule }
import ./state { State }
import ./tank { Tank, step_seconds, steps_per_day, steps_per_minute }
import ./thermostat
import ./vacation

const joules_per_watt_hour = 3_600

// The parts of the status that a watching caller is told about when they change.
pub data Headline {
  events_started: Size,  // so that an event can't start and end unnoticed between two looks
  has_event: Bool,
  vacation: vacation.Phase,
  is_tripped: Bool,
  alarms: Set<Fault>,
}

pub fn headline(heater: Heater) -> Headline {
  controller = heater.controller
  Headline {
    events_started: controller.events_started,
    has_event: controller.event is not none,
    vacation: controller.vacation.phase(),
    is_tripped: heater.is_tripped,
    alarms: controller.diagnosis.alarms,
  }
}

// A watcher can't miss a change to any of these.
pub proof fn the_headline_shows_each_change(was: Heater, now: Heater) {
  require headline(was) == headline(now)

  claim was.is_tripped == now.is_tripped
  claim was.controller.vacation.phase() == now.controller.vacation.phase()
  claim was.controller.diagnosis.alarms == now.controller.diagnosis.alarms
  claim (was.controller.event is none) == (now.controller.event is none)
  claim was.controller.events_started == now.controller.events_started
}

pub fn status(state: State) -> Text {
  heater = state.heater
  controller = heater.controller
  readings = controller.readings
  fields: List<Text> = [
    day_and_time(state.steps),
    "element={heater.powered()?.name else "none"}",
    "usable_l={readings.usable_ml() / 1_000}",
    "minimum_l={controller.minimum}",
    "stored_wh={readings.stored_joules() / joules_per_watt_hour}",
    "room_wh={readings.joules_to_reach(thermostat.preheat_target) / joules_per_watt_hour}",
    "event={controller.event?.kind.name else "none"}",
    "event_left_s={(controller.event?.steps_left else 0) * step_seconds}",
    "ended={ending_name(controller.last_ending)}",
    "vacation={controller.vacation.phase().name}",
    "vacation_left_s={controller.vacation.steps_left * step_seconds}",
    "tripped={if heater.is_tripped { "yes" } else { "no" }}",
    "alarms={alarm_names(controller.diagnosis.alarms)}",
  ]
  fields.join(" ")
}

// The temperature of each layer, from the top down.
pub fn layers(heater: Heater) -> Text {
  heater.controller.readings.temperatures.reversed().map(number => tenths(number)).join(" ")
}

// Where every joule has gone. These are the simulation's own figures, and not the sensors'.
pub fn energy(water: Tank) -> Text {
  sources = "initial_j={tank.new_tank_joules} heated_j={water.heated}"
  "{sources} stored_j={water.layers.sum()} used_j={water.used} lost_j={water.lost}"
}

pub fn stagger(heater: Heater) -> Text {
  controller = heater.controller
  "minutes={controller.delay_minutes} left_s={controller.wait_steps_left * step_seconds}"
}

pub fn open_ids(bookings: Schedule) -> Text {
  ids = bookings.open.map(entry => "{entry.id}")
  "open={if ids.is_empty() { "none" } else { ids.join(",") }}"
}

pub fn record(entry: Booking) -> Text {
  fields: List<Text> = [
    "id={entry.id}",
    day_and_time(entry.window.start),
    "minutes={entry.window.minutes}",
    "state={entry.stage.name}",
    "paused_s={entry.paused_steps * step_seconds}",
    "cuts={entry.cuts}",
    "preheat_wh={entry.preheat_joules / joules_per_watt_hour}",
    "window_wh={entry.window_joules / joules_per_watt_hour}",
  ]
  fields.join(" ")
}

pub table refusal(reason: Refusal) -> Str {
  :out_of_range or :unknown_id => "ERR arguments"
  :overlap                     => "DECLINED overlap"
  :too_many                    => "DECLINED too_many"
  :closed                      => "DECLINED closed"
}

pub fn answer(given: Answer) -> Text {
  match given {
    :accepted => "OK"
    :declined(obstacle) => "DECLINED {obstacle.name}"
  }
}

// The reply to a command whose change failed to save.
pub fn unsaved(failure: error.Error) -> Text {
  if failure.had_no_effect() { "ERR try_later" } else { "ERR uncertain" }
}

fn ending_name(ending: Ending?) -> Text {
  known = ending else return "none"
  match known {
    :completed => "completed"
    :resumed => "resumed"
    :stopped(obstacle) => obstacle.name
  }
}

fn alarm_names(alarms: Set<Fault>) -> Text {
  if alarms.is_empty() { "none" } else { alarms.map(fault => fault.name).join(",") }
}

fn day_and_time(steps: Size) -> Text { "day={steps / steps_per_day + 1} time={time_of_day(steps)}" }

fn time_of_day(steps: Size) -> Text {
  minutes = (steps % steps_per_day) / steps_per_minute
  "{(minutes / 60).zero_pad(2)}:{(minutes % 60).zero_pad(2)}"
}

fn tenths(number: Size) -> Text { "{number / 10}.{number % 10}" }
