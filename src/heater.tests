import ./helpers { rest, shower, usable_liters }
import ./household
import ./requests { DelayMinutes, EventKind, steps_in }

test "the mixing valve takes two thirds of a shower from a tank at 55 degrees" {
  expect hot_share(1_500, Tank.new()) == 1_000
}

test "after a short shower, the lower element reheats the tank and then stops" {
  var heater = Heater()
  shower(edit heater, 6)
  expect heater.powered() == :lower

  rest(edit heater, 60)
  expect heater.powered() == none
  expect usable_liters(heater) >= 260
}

test "a tank that was emptied recovers from the top down" {
  var heater = Heater()
  shower(edit heater, 60)
  expect usable_liters(heater) == 0 and heater.powered() == :upper

  rest(edit heater, 45)
  expect usable_liters(heater) is 90..=100 and heater.powered() == :lower

  rest(edit heater, 90)
  expect usable_liters(heater) >= 260 and heater.powered() == none
}

test "a pause switches the element off at once, and lasts exactly as long as was asked" {
  var heater = Heater()
  shower(edit heater, 6)
  expect heater.request(:start(:pause, steps_in(30))) == :accepted

  heated = heater.tank.heated
  rest(edit heater, 30)
  expect heater.tank.heated == heated
  expect heater.controller.last_ending == :completed and heater.powered() == :lower
}

test "a pause ends in the very step that takes the water below the minimum" {
  var heater = Heater()
  expect heater.request(:start(:pause, steps_in(120))) == :accepted
  while usable_liters(heater) >= 120 {
    expect heater.controller.is_paused() and heater.powered() == none
    heater.step(1_500)
  }

  expect heater.controller.last_ending == :stopped(:low_water)
  expect heater.powered() is not none
}

test "a pause is declined until the tank has recovered" {
  var heater = Heater()
  shower(edit heater, 40)
  expect heater.request(:start(:pause, steps_in(1))) == :declined(:low_water)

  while usable_liters(heater) < 120 { heater.step(0) }
  expect heater.request(:start(:pause, steps_in(1))) == :accepted
}

test "resuming ends a pause, and does nothing when there's none" {
  var heater = Heater()
  expect heater.request(:resume) == :accepted and heater.controller.last_ending == none

  shower(edit heater, 6)
  expect heater.request(:start(:pause, steps_in(30))) == :accepted
  expect heater.request(:resume) == :accepted
  expect heater.controller.last_ending == :resumed and heater.powered() == :lower
}

test "a preheat stores about 3 kilowatt-hours more, and stops at 70 degrees" {
  var heater = Heater()
  expect heater.request(:start(:preheat, steps_in(60))) == :accepted and heater.powered() == :upper

  rest(edit heater, 59)
  expect heater.powered() == none
  expect heater.tank.heated / 3_600 is 3_000..=3_300
  expect heater.controller.readings.temperatures[1..].all(temperature => 695 <= temperature <= 707)
}

fn minutes_of_shower_in_a_pause(edit heater: Heater) -> Int {
  _ = heater.request(:start(:pause, steps_in(120)))
  var minutes = 0
  while heater.controller.is_paused() {
    shower(edit heater, 1)
    minutes += 1
  }

  minutes
}

test "a pause after a preheat outlasts another shower" {
  var plain = Heater(), preheated = Heater()
  _ = preheated.request(:start(:preheat, steps_in(60)))
  rest(edit preheated, 45)
  expect minutes_of_shower_in_a_pause(edit preheated)
    >= minutes_of_shower_in_a_pause(edit plain) + 8
}

test "a pause that's declined leaves a preheat running" {
  var heater = Heater()
  shower(edit heater, 40)
  expect heater.request(:start(:preheat, steps_in(60))) == :accepted
  expect heater.request(:start(:pause, steps_in(60))) == :declined(:low_water)
  expect heater.controller.event?.kind == :preheat
}

test "a vacation lets the tank cool, and has it hot again for the household's return" {
  var heater = Heater()
  expect heater.request(:vacation(5)) == :accepted
  rest(edit heater, 24 * 60)

  heated = heater.tank.heated
  rest(edit heater, (4 * 24 - 6) * 60)
  expect heater.tank.heated == heated and usable_liters(heater) == 0

  rest(edit heater, 6 * 60)
  expect heater.controller.vacation.phase() == :off and usable_liters(heater) >= 250
}

test "a vacation takes nothing from a household that's still at home" {
  var plain = Heater(), on_vacation = Heater()
  expect on_vacation.request(:vacation(30)) == :accepted
  for step in 0..2 * tank.steps_per_day {
    plain.step(household.demand(step))
    on_vacation.step(household.demand(step))
  }

  expect on_vacation.tank == plain.tank
}

test "a tap or HOME starts the heating again at once" {
  var heater = Heater()
  _ = heater.request(:vacation(30))
  rest(edit heater, 3 * 24 * 60)
  expect heater.powered() == none

  if each(true, false) { heater.step(500) } else { _ = heater.request(:home) }
  expect heater.powered() == :upper
}

test "a vacation ends a preheat and declines the next, and outlasts a pause" {
  var heater = Heater()
  _ = heater.request(:start(:preheat, steps_in(60)))
  _ = heater.request(:vacation(2))
  expect heater.controller.last_ending == :stopped(:vacation)
  expect heater.request(:start(:preheat, steps_in(60))) == :declined(:vacation)

  expect heater.request(:start(:pause, steps_in(60))) == :accepted
  expect heater.request(:resume) == :accepted
  expect heater.controller.vacation.phase() == :waiting
}

test "with the lower element out for four weeks, under 5% of the family's water is cold" {
  var heater = Heater(), asked_ml = 0, cold_ml = 0
  heater.damage(:lower_element)
  for step in 0..28 * tank.steps_per_day {
    demand = household.demand(step)
    asked_ml += demand
    if heater.tank.hottest() < tank.heat_at(400) { cold_ml += demand }
    heater.step(demand)
    expect heater.tank.hottest() < tank.heat_at(710)
  }

  expect cold_ml * 100 < asked_ml * 5
  expect not heater.is_tripped and heater.controller.diagnosis.alarms.keys() == [:lower_element]
}

test "a stuck relay heats the tank to 85 degrees, and then the cutoff takes its power away" {
  var heater = Heater()
  heater.damage(:stuck_relay)
  while not heater.is_tripped { heater.step(0) }
  expect tank.temperature_of(heater.tank.hottest()) is 850..=856

  heated = heater.tank.heated
  shower(edit heater, 120)
  expect usable_liters(heater) == 0 and heater.tank.heated == heated
}

test "a heater that's reset without being mended trips again" {
  var heater = Heater()
  heater.damage(:stuck_relay)
  rest(edit heater, 180)
  shower(edit heater, 90)
  expect heater.press_reset() and not heater.is_tripped

  rest(edit heater, 300)
  expect heater.is_tripped
}

test "an event that meets no obstacle lasts to its last step, whatever else is done" {
  (kind, minutes) = (each(EventKind.all), each(1, 1_440))
  var heater = Heater()
  expect heater.request(:start(kind, steps_in(minutes))) == :accepted
  for _ in 0..minutes * 6 {
    heater.set_minimum(150)
    heater.repair()
    expect heater.press_reset() and heater.request(:home) == :accepted
    expect heater.controller.event?.kind == kind and heater.controller.last_ending == none
    heater.step(0)
  }

  expect heater.controller.event == none and heater.controller.last_ending == :completed
}

test "the reset button works in the very step that the tank cools below 75 degrees" {
  var heater = Heater()
  heater.damage(:stuck_relay)
  while not heater.is_tripped { heater.step(0) }
  while tank.temperature_of(heater.tank.hottest()) >= 750 {
    expect not heater.press_reset() and heater.is_tripped
    heater.step(0)
  }

  expect heater.press_reset() and not heater.is_tripped
}

// Runs a shower until it's below 40 degrees.
fn liters_of_shower(edit heater: Heater) -> Int {
  var ml = 0
  while tank.temperature_of(heater.tank.hottest()) >= 400 {
    heater.step(1_500)
    ml += 1_500
  }

  ml / 1_000
}

// README.md gives the figures for a new tank.
test "without more heat, a shower gets less than the usable water, since it mixes the layers" {
  var full = Heater()
  full.set_minimum(0)
  expect full.request(:start(:pause, steps_in(600))) == :accepted
  expect usable_liters(full) == 288 and liters_of_shower(edit full) == 232

  var low = Heater()
  low.set_minimum(100)
  expect low.request(:start(:pause, steps_in(600))) == :accepted
  while low.controller.is_paused() { low.step(1_500) }

  var unheated = copy low
  for fault in [Fault.upper_element, :lower_element] { unheated.damage(fault) }
  expect liters_of_shower(edit unheated) == 75 and liters_of_shower(edit low) == 100
}

// ## The wait after a pause

fn paused_with_delay(minutes: DelayMinutes) -> Heater {
  var heater = Heater()
  expect heater.request(:stagger(minutes)) == :accepted
  expect heater.request(:start(:pause, steps_in(1_440))) == :accepted
  heater
}

test "a wait keeps the elements off to its last step, whatever is done at the panel" {
  minutes = each(0, 1, 120)
  var heater = paused_with_delay(minutes)
  shower(edit heater, 10)
  _ = heater.request(:resume)
  for _ in 0..minutes * 6 {
    heater.set_minimum(50)
    heater.repair()
    expect heater.press_reset() and heater.powered() == none
    heater.step(0)
  }

  expect heater.tank.heated == 0 and heater.powered() == :lower
}

test "after a pause that low water ends, the heater heats just as one with no delay does" {
  var heater = paused_with_delay(120), plain = paused_with_delay(0)
  for step in 0..4 * tank.steps_per_hour {
    demand = if step < 25 * 6 { 1_500 } else { 0 }
    heater.step(demand)
    plain.step(demand)
    expect heater.controller.wait_steps_left == 0 and heater.tank == plain.tank
  }

  expect heater.controller.last_ending == :stopped(:low_water)
}

test "a shower or a higher minimum that leaves the household short ends a wait" {
  var heater = paused_with_delay(120)
  shower(edit heater, 10)
  _ = heater.request(:resume)
  expect heater.powered() == none

  if each(true, false) { shower(edit heater, 12) } else { heater.set_minimum(200) }
  expect heater.controller.wait_steps_left == 0 and heater.powered() is not none
}

test "a lower element that's found burned out as a wait ends leaves the upper one heating to 70 degrees" {
  var heater = paused_with_delay(120)
  heater.damage(:lower_element)
  shower(edit heater, 10)
  heater.set_minimum(200)
  rest(edit heater, 1)
  heater.set_minimum(0)
  while heater.controller.readings.at(:upper) < 700 {
    expect heater.controller.wait_steps_left == 0 and heater.powered() == :upper
    heater.step(0)
  }
}

test "a wait outlasts a trip, and ends once the tripped heater is short of water" {
  var heater = Heater()
  heater.damage(:stuck_relay)
  while tank.temperature_of(heater.tank.hottest()) < 840 { heater.step(0) }
  heater.repair()
  heater.damage(:stuck_relay)
  _ = heater.request(:stagger(120))
  expect heater.request(:start(:pause, steps_in(60))) == :accepted
  while not heater.is_tripped { heater.step(0) }

  while usable_liters(heater) >= 120 {
    expect heater.controller.wait_steps_left > 0
    heater.step(15_000)
  }

  expect heater.is_tripped and heater.controller.wait_steps_left == 0
}

test "a pause that a leak ends starts a wait, which a declined request leaves alone" {
  var heater = paused_with_delay(20)
  shower(edit heater, 10)
  heater.damage(:leak)
  while heater.controller.is_paused() { heater.step(0) }
  expect heater.request(:start(each(EventKind.all), steps_in(5))) == :declined(:fault)
  expect heater.controller.wait_steps_left == 120 and heater.powered() == none
}

test "a wait puts off rewarming only while the tank has its minimum" {
  var heater = paused_with_delay(120)
  shower(edit heater, 6)
  _ = heater.request(:vacation(2))
  rest(edit heater, 41 * 60)
  expect heater.request(:start(:pause, steps_in(60))) == :accepted
  rest(edit heater, 60)
  expect heater.controller.vacation.phase() == :rewarming and heater.powered() == none

  heater.set_minimum(200)
  expect heater.controller.wait_steps_left == 0 and heater.powered() == :upper
}

test "a wait in a cooling tank ends once a tap or HOME shows that someone is short" {
  var heater = paused_with_delay(120)
  _ = heater.request(:vacation(30))
  rest(edit heater, 4 * 24 * 60)
  heater.set_minimum(0)
  expect heater.request(:start(:pause, steps_in(60))) == :accepted
  heater.set_minimum(120)
  expect heater.controller.wait_steps_left == 720

  if each(true, false) { heater.step(500) } else { _ = heater.request(:home) }
  expect heater.controller.wait_steps_left == 0 and heater.powered() == :upper
}
