import ./heater { Heater }
import ./helpers { rest, shower, usable_liters }
import ./requests

fn alarms(heater: Heater) -> List<Fault> { heater.controller.diagnosis.alarms.keys() }

test "a leak is found in nine minutes, whether or not a shower is running" {
  var heater = Heater()
  heater.damage(:leak)
  if each(true, false) { shower(edit heater, 9) } else { rest(edit heater, 9) }
  expect alarms(heater) == [:leak]
}

test "a burned-out element is found within four minutes of use, even during a shower" {
  element = each(Element.all)
  var heater = Heater()
  while heater.powered() != element { heater.step(1_500) }
  for _ in 0..each(0..trial_steps) { heater.step(1_500) }

  heater.damage(burnout_of(element))
  shower(edit heater, 4)
  expect alarms(heater) == [burnout_of(element)]
}

test "the lower element heats the whole tank when the upper one has burned out" {
  var heater = Heater()
  heater.damage(:upper_element)
  shower(edit heater, 60)
  rest(edit heater, 150)
  expect alarms(heater) == [:upper_element] and usable_liters(heater) >= 260
}

test "the upper element keeps the top hot when the lower one has burned out" {
  var heater = Heater()
  heater.damage(:lower_element)
  shower(edit heater, 60)
  rest(edit heater, 150)
  expect alarms(heater) == [:lower_element] and usable_liters(heater) is 90..=100
}

test "a stuck relay is found long before the tank overheats" {
  var heater = Heater()
  heater.damage(:stuck_relay)
  rest(edit heater, 2)
  expect alarms(heater) == [:stuck_relay] and not heater.is_tripped
}

test "an alarm ends an event and declines the next, until the heater is repaired" {
  kind = each(requests.EventKind.all)
  var heater = Heater()
  expect heater.request(:start(kind, 60)) == :accepted
  heater.damage(:leak)
  rest(edit heater, 10)
  expect heater.controller.last_ending == :stopped(:fault)
  expect heater.request(:start(kind, 60)) == :declined(:fault)

  heater.repair()
  rest(edit heater, 10)
  expect alarms(heater) == [] and heater.request(:start(kind, 60)) == :accepted
}
