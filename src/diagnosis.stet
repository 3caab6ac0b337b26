// Infers faults from the sensors, by keeping books on water and on heat. Nothing measures the
// elements themselves, so they're judged by whether the heat that they should give turns up.
import bytes { Bytes }
import ./faults { Fault, burnout_of }
import ./sensors { Readings }
import ./tank { Element, steps_per_minute }

// A leak is reported once this much more water has come in than has gone out.
const leak_alarm_ml = 1_000

// Rounding in the thermometers can hide 80 kJ, which is more than an element gives in a step. So
// heat is judged over a trial, in which an element gives 540 kJ, against half of that.
const trial_steps = 2 * steps_per_minute
const trial_threshold = trial_steps * tank.element_joules / 2

// A run of steps in which the same element was switched on, or none was.
data Trial { element: Element?, steps: Size = 0, joules_gained: Int = 0 }

pub type Diagnosis {
  pub readonly alarms: Set<Fault> = Set(),  // Each stays until the heater is repaired.
  missing_ml: Int = 0,
  trial: Trial = Trial { element: none },
}

pub Diagnosis is Bytes

pub fn Diagnosis.new() -> Diagnosis { Diagnosis {} }

// Takes the readings at both ends of a step, and the element that was switched on during it.
pub fn Diagnosis.step(edit self, before: Readings, after: Readings, element: Element?) {
  @missing_ml += after.missing_ml()
  if @missing_ml >= leak_alarm_ml { @alarms.add(:leak) }

  if @trial.element != element { @trial = Trial { element } }
  @trial.steps += 1
  @trial.joules_gained += joules_gained(before, after)
  if @trial.steps >= trial_steps {
    if verdict(@trial) is some(fault) { @alarms.add(fault) }
    @trial = Trial { element }
  }
}

// The heat that appeared in a step, whether it's still in the tank or left with the water. Without
// the second part, a shower would look like a burned-out element.
fn joules_gained(before: Readings, after: Readings) -> Int {
  drawn = tank.heat_at(before.temperatures[tank.layer_count - 1]) * after.outflow
  leaked = tank.heat_at(before.temperatures[0]) * after.missing_ml()
  after.stored_joules() - before.stored_joules() + (drawn + leaked) / tank.layer_ml
}

fn verdict(trial: Trial) -> Fault? {
  has_heated = trial.joules_gained >= trial_threshold
  match trial.element {
    some(element) => if has_heated { none } else { burnout_of(element) }
    none => if has_heated { :stuck_relay } else { none }
  }
}
