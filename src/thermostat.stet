// Chooses which element to run, to bring the tank to a target temperature.
import ./faults { Fault, burnout_of }
import ./sensors { Readings }
import ./tank { Element, Temperature }

pub const normal_target = 550
pub const preheat_target = 700  // The mixing valve keeps this from scalding anyone.

// The upper element only reaches a third of the tank, so by itself it makes that third hotter.
pub const upper_alone_target = 700

// An element starts this far below the target, so that it doesn't keep switching on and off.
const deadband = 50

// The upper element goes first, because it makes a little water usable quickly.
pub fn choose(
  target: Temperature,
  readings: Readings,
  running: Element?,
  alarms: Set<Fault>,
) -> Element? {
  claim if result is some(element) { readings.at(element) < target }
  claim if result is none and not alarms.has(:lower_element) {
    readings.at(:lower) >= if running is none { target - deadband } else { target }
  }

  claim if result is some(element) { not alarms.has(burnout_of(element)) }
  claim if readings.at(:upper) < target - deadband and not alarms.has(:upper_element) {
    result == :upper
  }

  claim if running == :upper and readings.at(:upper) < target and not alarms.has(:upper_element) {
    result == :upper
  }

  for element in [Element.upper, Element.lower] {
    if alarms.has(burnout_of(element)) { continue }

    // The lower element finishes what either one has begun.
    is_under_way = running == element or (element is :lower and running is not none)
    threshold = if is_under_way { target } else { target - deadband }
    if readings.at(element) < threshold { return element }
  }

  none
}
