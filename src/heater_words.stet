// The words that the heater's claims are written in. They're kept apart from the code that they
// check. Those that the controller's claims use too are at the end of controller.stet.
part of heater

// ## Showers

// Whether a household that's short of water is owed heat.
fn owes_hot_water(controller: Controller) -> Bool {
  presence.is_seen_home(controller.vacation)
    and not controller.readings.is_tripped
    and not controller.diagnosis.alarms.has(:lower_element)
}

// Whether the household has only the upper element to heat its water.
fn relies_on_upper(controller: Controller) -> Bool {
  presence.is_presumed_home(controller.vacation)
    and not controller.readings.is_tripped
    and controller.diagnosis.alarms.has(:lower_element)
    and not controller.diagnosis.alarms.has(:upper_element)
}

// Whether the layers that are at 40 degrees or more have the heat for this many liters at 40. A
// layer is 16 liters. This shares nothing with the sensors' arithmetic.
fn holds_shower_water(water: Tank, liters: Minimum) -> Bool {
  at_40_degrees = 300 * 6_698
  16 * water.layers.sum(heat => if heat >= at_40_degrees { heat } else { 0 })
    >= liters * at_40_degrees
}

// ## Preheats

spec fn is_preheating(heater: Heater) -> Bool {
  heater.controller.event?.kind == :preheat and heater.controller.element is not none
}

// Whether an element is on, or every layer but the bottom one is at 70 degrees already.
spec fn uses_its_room(heater: Heater) -> Bool {
  heater.controller.element is not none or heater.tank.layers[1] >= tank.heat_at(700)
}

// ## Readings

// Whether each thermometer shows its own layer as it is now.
fn readings_match(water: Tank, readings: sensors.Readings) -> Bool {
  every at in 0..layer_count {
    readings.temperatures[at] == tank.temperature_of(water.layers[at])
  }
}

// The heat that the thermometers round away.
fn unseen_joules(water: Tank) -> Int { water.layers.sum(heat => heat % tank.joules_per_tenth) }

// ## Faults

fn has_alarm(heater: Heater, fault: Fault) -> Bool { heater.controller.diagnosis.alarms.has(fault) }

// Whether this fault will make the next step's heat differ from what the controller asked for.
fn shows(heater: Heater, fault: Fault) -> Bool {
  if not heater.faults.has(fault) { return false }
  match fault {
    :upper_element => heater.controller.element == :upper
    :lower_element => heater.controller.element == :lower
    :stuck_relay => heater.controller.element is none
      and not heater.is_tripped
      and not heater.faults.has(:lower_element)
    :leak => false
  }
}

// The joules that the books would hold against a part, if the thermometers didn't round.
spec fn evidence(heater: Heater, fault: Fault) -> Int {
  books = heater.controller.diagnosis
  match fault {
    :upper_element => books.upper_shortfall - unseen_joules(heater.tank)
    :lower_element => books.lower_shortfall - unseen_joules(heater.tank)
    :stuck_relay => books.surplus + unseen_joules(heater.tank) - diagnosis.rounding_joules
    :leak => 0
  }
}
