// How a controller is saved, and how the older formats open. Those types are as their builds had
// them, defaults and all, so don't edit them.
part of controller

pub Controller is Bytes {
  version = 3

  // Version 2 could wait while the household needed heat, and version 1 had a lower target for the
  // upper element by itself. So their decisions are made again.
  fn upgrade(take old: ControllerV2) -> Controller {
    var controller = Controller {
      readings: old.readings,
      minimum: old.minimum,
      event: old.event,
      events_started: old.events_started,
      last_ending: old.last_ending,
      vacation: old.vacation,
      diagnosis: old.diagnosis,
      element: old.element,
      delay_minutes: old.delay_minutes,
      wait_steps_left: old.wait_steps_left,
    }

    controller.decide()
    controller
  }
}

type ControllerV2 {
  readings: Readings,
  minimum: Minimum = 100,
  event: Event? = none,
  events_started: Size = 0,
  last_ending: Ending? = none,
  vacation: Vacation = Vacation(),
  diagnosis: Diagnosis = Diagnosis(),
  element: Element? = none,
  delay_minutes: DelayMinutes = 0,
  wait_steps_left: Size = 0,
}
  claim @event is none or @wait_steps_left == 0

pub ControllerV2 is Bytes {
  version = 2

  fn upgrade(take old: ControllerV1) -> ControllerV2 {
    ControllerV2 {
      readings: old.readings,
      minimum: old.minimum,
      event: old.event,
      events_started: old.events_started,
      last_ending: old.last_ending,
      vacation: old.vacation,
      diagnosis: old.diagnosis,
      element: old.element,
    }
  }
}

data ControllerV1 {
  readings: Readings,
  minimum: Minimum = 100,
  event: Event? = none,
  events_started: Size = 0,
  last_ending: Ending? = none,
  vacation: Vacation = Vacation(),
  diagnosis: Diagnosis = Diagnosis(),
  element: Element? = none,
}

pub ControllerV1 is Bytes
