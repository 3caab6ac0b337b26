// Infers faults from the sensors, by keeping books on water and on heat. Nothing measures the
// elements themselves, so they're judged by whether the heat that they should give turns up.
import bytes { Bytes }
import ./faults { Fault }
import ./sensors { Readings }
import ./tank { Element, element_joules, joules_per_tenth, layer_count, layer_ml }

// A leak is reported once this much more water has come in than has gone out.
const leak_alarm_ml = 1_000

// The most heat that the thermometers can hide by rounding down. It's 80 kJ, which is more than an
// element gives in a step, so no step can be judged alone.
pub const rounding_joules = layer_count * joules_per_tenth

// How far off the estimate of a step's loss to the room can be.
const standby_doubt_joules = 16

pub type Diagnosis {
  pub readonly alarms: Set<Fault> = Set(),  // Each stays until the heater is repaired.
  pub readonly missing_ml: Int = 0,

  // These are running balances, in joules. They're kept through every step, whatever is switched
  // on, so that switching can't wipe them and one step's rounding cancels the next one's.
  pub readonly upper_shortfall: Size = 0,  // heat that was due from it, and hasn't shown
  pub readonly lower_shortfall: Size = 0,
  pub readonly surplus: Size = 0,  // heat that has shown, and wasn't due
}

pub Diagnosis is Bytes { removed = ["trial"] }

pub fn Diagnosis.new() -> Diagnosis { Diagnosis {} }

// Takes the readings at both ends of a step, and the element that was switched on during it.
pub fn Diagnosis.step(edit self, before: Readings, after: Readings, element: Element?) {
  claim books_follow_the_readings(old self, self, joules_gained(before, after), after, element)
  claim alarms_follow_the_books(old self, self)

  @missing_ml += after.missing_ml()
  if @missing_ml >= leak_alarm_ml { @alarms.add(:leak) }

  // Each part gets the benefit of the doubt, so only rounding can count against a sound one.
  gained = joules_gained(before, after)
  upper_due = if element == :upper { element_joules } else { 0 }
  lower_due = if element == :lower { element_joules } else { 0 }
  @upper_shortfall = max(@upper_shortfall + upper_due - gained.most, 0)
  @lower_shortfall = max(@lower_shortfall + lower_due - gained.most, 0)
  @surplus = max(@surplus + gained.least - upper_due - lower_due, 0)

  if @upper_shortfall > rounding_joules { @alarms.add(:upper_element) }
  if @lower_shortfall > rounding_joules { @alarms.add(:lower_element) }
  if @surplus > rounding_joules { @alarms.add(:stuck_relay) }
}

pub data Estimate { least: Int, most: Int }

// The heat that appeared in a step, whether it shows on the thermometers or has left the tank.
// Without the second part, a shower would look like a burned-out element.
pub fn joules_gained(before: Readings, after: Readings) -> Estimate {
  shown = after.stored_joules() - before.stored_joules()
  gone = joules_gone(before, after)
  Estimate { least: shown + gone.least, most: shown + gone.most }
}

// The heat that went to the taps, a leak and the room in a step. What leaked may have been the
// cold water that had just come in.
fn joules_gone(before: Readings, after: Readings) -> Estimate {
  top = tank.heat_at(before.temperatures[layer_count - 1])
  bottom = tank.heat_at(before.temperatures[0])
  least_drawn = top * after.outflow / layer_ml
  most_drawn = (top + joules_per_tenth) * after.outflow / layer_ml
  most_leaked = (bottom + joules_per_tenth) * after.missing_ml() / layer_ml
  standby = tank.standby_joules(after.stored_joules())
  Estimate {
    least: least_drawn + standby - standby_doubt_joules,
    most: most_drawn + most_leaked + standby + standby_doubt_joules,
  }
}

// ## Words for the claims
// These only restate a step, so that the heater's proofs needn't look inside it.

pub spec fn books_follow_the_readings(
  was: Diagnosis,
  now: Diagnosis,
  gained: Estimate,
  readings: Readings,
  element: Element?,
) -> Bool {
  upper_due = if element == :upper { element_joules } else { 0 }
  lower_due = if element == :lower { element_joules } else { 0 }
  now.missing_ml == was.missing_ml + readings.missing_ml()
    and now.upper_shortfall == max(was.upper_shortfall + upper_due - gained.most, 0)
    and now.lower_shortfall == max(was.lower_shortfall + lower_due - gained.most, 0)
    and now.surplus == max(was.surplus + gained.least - upper_due - lower_due, 0)
}

// Whether the alarms are the earlier ones, and those whose balance is now over its limit.
pub spec fn alarms_follow_the_books(was: Diagnosis, now: Diagnosis) -> Bool {
  now.alarms.has(:leak) == (was.alarms.has(:leak) or now.missing_ml >= leak_alarm_ml)
    and now.alarms.has(:upper_element)
      == (was.alarms.has(:upper_element) or now.upper_shortfall > rounding_joules)
    and now.alarms.has(:lower_element)
      == (was.alarms.has(:lower_element) or now.lower_shortfall > rounding_joules)
    and now.alarms.has(:stuck_relay)
      == (was.alarms.has(:stuck_relay) or now.surplus > rounding_joules)
}
