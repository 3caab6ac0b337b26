import ./faults { burnout_of }
import ./heater { Heater }
import ./helpers { rest, shower, usable_liters }
import ./household
import ./requests { steps_in }

fn alarms(heater: Heater) -> List<Fault> { heater.controller.diagnosis.alarms.keys() }

test "a leak is found in nine minutes, whether or not a shower is running" {
  var heater = Heater()
  heater.damage(:leak)
  if each(true, false) { shower(edit heater, 9) } else { rest(edit heater, 9) }
  expect alarms(heater) == [:leak]
}

test "a burned-out element is found within a minute of use, even during a shower" {
  element = each(Element.all)
  var heater = Heater()
  while heater.powered() != element { heater.step(1_500) }
  for _ in 0..each(0..12) { heater.step(1_500) }

  heater.damage(burnout_of(element))
  shower(edit heater, 1)
  expect alarms(heater) == [burnout_of(element)]
}

test "the lower element heats the whole tank when the upper one has burned out" {
  var heater = Heater()
  heater.damage(:upper_element)
  shower(edit heater, 60)
  rest(edit heater, 150)
  expect alarms(heater) == [:upper_element] and usable_liters(heater) >= 260
}

test "the upper element keeps the top hot when the lower one has burned out" {
  var heater = Heater()
  heater.damage(:lower_element)
  shower(edit heater, 60)
  rest(edit heater, 150)
  expect alarms(heater) == [:lower_element] and usable_liters(heater) is 120..=130
}

test "no request keeps the upper element from heating when the lower one has burned out" {
  var heater = Heater()
  heater.damage(:lower_element)
  shower(edit heater, 60)
  _ = heater.request(
    each(:start(:pause, steps_in(600)), :start(:preheat, steps_in(600)), :vacation(7), :resume)
  )
  rest(edit heater, 60)
  expect alarms(heater) == [:lower_element] and usable_liters(heater) is 120..=130
}

test "a stuck relay is found long before the tank overheats" {
  var heater = Heater()
  heater.damage(:stuck_relay)
  rest(edit heater, 2)
  expect alarms(heater) == [:stuck_relay] and not heater.is_tripped
}

test "an alarm ends an event and declines the next, until the heater is repaired" {
  kind = each(requests.EventKind.all)
  var heater = Heater()
  expect heater.request(:start(kind, steps_in(60))) == :accepted
  heater.damage(:leak)
  rest(edit heater, 10)
  expect heater.controller.last_ending == :stopped(:fault)
  expect heater.request(:start(kind, steps_in(60))) == :declined(:fault)

  heater.repair()
  rest(edit heater, 10)
  expect alarms(heater) == [] and heater.request(:start(kind, steps_in(60))) == :accepted
}

// A caller asks for a pause and a preheat in turn, and leaves each for this many steps.
fn alternate(edit heater: Heater, step: Size, pause_steps: Size, preheat_steps: Size) {
  at = step % (pause_steps + preheat_steps)
  if at == 0 {
    _ = heater.request(:start(:pause, steps_in(pause_steps.ceil_div(6))))
  }

  if at == pause_steps {
    _ = heater.request(:start(:preheat, steps_in(preheat_steps.ceil_div(6))))
  }
}

test "PAUSE 1 and PREHEAT 1 in turn don't hide a fault, however fast they come" {
  (fault, steps) = (each(Fault.all), each(1, 2, 6))
  var heater = Heater()
  heater.damage(fault)
  for step in 0..404 * tank.steps_per_minute {
    alternate(edit heater, step, steps, steps)
    heater.step(household.demand(step))
  }

  expect alarms(heater) == [fault]
}

test "the upper element's heat doesn't hide the lower one's burnout, when they take turns" {
  var heater = Heater()
  _ = heater.request(:start(:preheat, steps_in(60)))
  rest(edit heater, each(1, 14) * 60)  // After 14 hours, the upper one is cool enough to go first.
  heater.damage(:lower_element)
  for step in 0..tank.steps_per_day {
    alternate(edit heater, step, 80 * tank.steps_per_minute, tank.steps_per_minute)
    heater.step(0)
  }

  expect alarms(heater) == [:lower_element]
}

test "PAUSE and PREHEAT in turn don't get a sound heater blamed" {
  (pause_steps, preheat_steps) = (each(1, 6, 97), each(1, 6))
  var heater = Heater()
  for step in 0..2 * tank.steps_per_day {
    alternate(edit heater, step, pause_steps, preheat_steps)
    heater.step(household.demand(step))
  }

  expect alarms(heater) == []
}
