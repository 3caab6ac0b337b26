// What remote callers may ask of the heater, and how it answers.

pub type Minutes = Int where 1 <= it <= 1_440

// The utility asks for an event, which lasts for some minutes.
pub type EventKind = pause | preheat

pub type Request =
  | start(EventKind, Minutes)  // This replaces any event that's under way.
  | resume                     // Ends the event.

// Why an event is declined, or is ended early.
pub type Obstacle =
  | low_water  // There's less usable water than the household's minimum.

pub type Answer = accepted | declined(Obstacle)

// How an event ended.
pub type Ending = completed | resumed | stopped(Obstacle)
