// What remote callers may ask of the heater, and how it answers.
import ./tank { steps_per_day, steps_per_minute }

pub type Minutes = Int where 1 <= it <= 1_440
pub type Days = Int where 1 <= it <= 365
pub type DelayMinutes = Int where 0 <= it <= 120
pub type BookingId = Int

// The utility asks for an event, which lasts for some steps.
pub type EventKind = pause | preheat
pub type EventSteps = Int where 1 <= it <= steps_per_day

pub fn steps_in(minutes: Minutes) -> EventSteps {
  claim result * tank.step_seconds == minutes * 60

  minutes * steps_per_minute
}

pub type Request =
  | start(EventKind, EventSteps)  // This replaces any event that's under way.
  | resume                        // Ends the event.
  | vacation(Days)                // This replaces any vacation that's under way.
  | home                          // Ends the vacation.
  | stagger(DelayMinutes)         // Sets how long the heater waits after a pause.

// Why an event is declined, or is ended early.
pub type Obstacle =
  | tripped    // The overheating cutoff has tripped.
  | fault      // A leak or a broken part has been diagnosed.
  | low_water  // There's less usable water than the household's minimum.
  | vacation   // Heat that's stored for an empty house would be wasted.

pub type Answer = accepted | declined(Obstacle)

// How an event ended.
pub type Ending = completed | resumed | stopped(Obstacle)
