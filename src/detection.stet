// Proves how soon each fault is reported. Each `finds_` function starts from any heater at all, and
// returns whether the rule held. Nothing outside this file uses any of it.
part of heater

// What callers and bookings ask for before a step, and what the taps draw in it.
pub data Outside { requests: List<(Request, BookingId?)>, demand: Demand }

// A burned-out element is reported by the time that it has been switched on for a minute, which is
// the length of the shortest preheat.
pub fn finds_a_burnout(edit heater: Heater, element: Element, minute: [Outside; 6]) -> Bool {
  require heater.faults.has(burnout_of(element))
  claim result

  fault = burnout_of(element)
  for at, outside in minute {
    invariant heater.faults.has(fault) and is_closing_in(heater, fault, at)

    take_requests(edit heater, outside.requests)
    if heater.controller.element != element { return true }
    heater.step(outside.demand)
  }

  has_alarm(heater, fault)
}

// So is a stuck relay, by the time that it has heated the tank for a minute without being asked.
pub fn finds_a_stuck_relay(edit heater: Heater, minute: [Outside; 6]) -> Bool {
  claim result

  for at, outside in minute {
    invariant is_closing_in(heater, :stuck_relay, at)

    take_requests(edit heater, outside.requests)
    if not shows(heater, :stuck_relay) { return true }
    heater.step(outside.demand)
  }

  has_alarm(heater, :stuck_relay)
}

pub fn finds_a_leak(edit heater: Heater, nine_minutes: [Outside; 54]) -> Bool {
  require heater.faults.has(:leak)
  claim result

  for at, outside in nine_minutes {
    invariant heater.faults.has(:leak) and heater.controller.diagnosis.missing_ml >= at * 20
    invariant at < 50 or has_alarm(heater, :leak)

    take_requests(edit heater, outside.requests)
    heater.step(outside.demand)
  }

  has_alarm(heater, :leak)
}

// No request touches the books, so a caller can't wipe them.
fn take_requests(edit heater: Heater, requests: [(Request, BookingId?)]) {
  claim identical(heater.controller.diagnosis, old heater.controller.diagnosis)
  claim identical(heater.tank, old heater.tank) and identical(heater.faults, old heater.faults)

  for (request, booking) in requests { _ = heater.request(request, booking) }
}

// Evidence starts no lower than rounding can put it, grows with each step, and raises the alarm
// once it's more than rounding can explain.
spec fn is_closing_in(heater: Heater, fault: Fault, steps: Int) -> Bool {
  rounding = diagnosis.rounding_joules
  has_alarm(heater, fault)
    or (evidence(heater, fault) >= steps * 30_000 - rounding
      and (steps == 0 or evidence(heater, fault) <= rounding))
}
