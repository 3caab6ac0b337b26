// Ways to put a heater through its paces, for the tests of several modules.
import ./heater { Heater }
import ./tank { steps_per_minute }

pub fn rest(edit heater: Heater, minutes: Int) {
  for _ in 0..minutes * steps_per_minute { heater.step(0) }
}

// A shower takes 9 liters a minute.
pub fn shower(edit heater: Heater, minutes: Int) {
  for _ in 0..minutes * steps_per_minute { heater.step(1_500) }
}

pub fn usable_liters(heater: Heater) -> Int { heater.controller.readings.usable_ml() / 1_000 }
