// The whole appliance: the tank, its controller, and the wiring and plumbing between them.
part heater_words, heater_lemmas, detection

import bytes { Bytes }
import ./controller {
  Controller, Minimum, carries_on, is_heat_needed, is_obstructed, stands_in_the_way, waits_as_due,
}
import ./diagnosis
import ./faults { Fault, burnout_of }
import ./presence
import ./requests { Answer, BookingId, Request }
import ./sensors
import ./tank { Element, Tank, layer_count }

const trip_temperature = 850
const reset_temperature = 750  // The reset button does nothing until the tank is cooler than this.

const leak_flow = 20  // That's 7.2 liters an hour.

// What the taps ask for in a step, in milliliters at shower temperature. That's up to 90 liters a
// minute.
pub type Demand = Int where 0 <= it <= 15_000

pub type Heater {
  pub readonly tank: Tank,
  pub readonly controller: Controller,
  pub readonly faults: Set<Fault> = Set(),  // what's really broken, which the controller can't see

  // The overheating cutoff. It's wired ahead of the relays, so it works even if one is stuck.
  pub readonly is_tripped: Bool = false,
  pub readonly resets: Size = 0,  // how many trips the button has cleared
}
  // **Trips.** Only the button on the heater clears a trip.
  claim every method except [press_reset] {
    if old @is_tripped { @is_tripped }
  }
  claim every method except [press_reset] { @resets == old @resets }

  // Whatever is broken, the tank trips at 85 degrees, and never reaches 86.
  claim @tank.layers.all(heat => heat < tank.heat_at(if @is_tripped { 860 } else { 850 }))
  claim if @is_tripped { @controller.element is none }

  // Nothing else trips it.
  claim every method {
    if @is_tripped and not old @is_tripped { @tank.hottest() >= tank.heat_at(850) }
  }

  // No element is switched on in water that's at 70 degrees already. So only a stuck relay can
  // trip the heater, and then only if the lower element still works.
  claim if @controller.element is some(on) { @tank.layers[on.layer] < tank.heat_at(700) }
  claim every method {
    if @is_tripped and not old @is_tripped {
      @faults.has(:stuck_relay) and not @faults.has(:lower_element)
    }
  }

  // The controller never acts on stale readings.
  claim @controller.readings.is_tripped == @is_tripped
  claim readings_match(@tank, @controller.readings)

  // **Pauses.** There's no pause while usable water is below the household's minimum, by the
  // sensors or in fact.
  claim if @controller.is_paused() {
    @controller.readings.usable_ml() >= @controller.minimum * 1_000
  }
  claim if @controller.is_paused() { holds_shower_water(@tank, @controller.minimum) }

  // The utility gets what it was promised. A preheat only rests once the tank is at 65 degrees.
  claim if @controller.is_paused() { @controller.element is none }
  claim if @controller.event?.kind == :preheat {
    @controller.element is not none or @tank.layers[1] >= tank.heat_at(650)
  }

  // One that's heating doesn't stop while there's room.
  claim every method {
    if is_preheating(old self) and @controller.event?.kind == :preheat { uses_its_room(self) }
  }

  // **Events.** None outlives an obstacle.
  claim if @controller.event is some(event) {
    not @is_tripped
      and @controller.diagnosis.alarms.is_empty()
      and (event.kind is :pause or @controller.vacation.steps_left == 0)
  }

  // Besides time and requests, only an obstacle changes one.
  claim every method except [step, request] { carries_on(old @controller, @controller, 0) }

  // **Waits.** Only a pause's end starts one, and only time, a new event or a need for heat
  // shortens it.
  claim every method except [step] { waits_as_due(old @controller, @controller, 0) }
  claim every method except [request] { @controller.delay_minutes == old @controller.delay_minutes }

  // The household never waits for heat that it needs, and the utility gets no early peak.
  claim if is_heat_needed(@controller) { @controller.wait_steps_left == 0 }
  claim if @controller.wait_steps_left > 0 { @controller.element is none }

  // **Showers.** A household that drew water in the last day, and is short of it, has an element
  // switched on, unless the heater has tripped or has found its lower element burned out.
  claim if owes_hot_water(@controller) {
    holds_shower_water(@tank, @controller.minimum) or @controller.element is not none
  }

  // With only the upper element left, that one is on unless all the water it can reach is at 65
  // degrees, which makes 117 liters for showers. That may be less than the minimum.
  claim if relies_on_upper(@controller) {
    @controller.element == :upper
      or (@tank.layers[8] >= tank.heat_at(650) and holds_shower_water(@tank, 117))
  }

  // Once it's on, it goes on until that water is at 70 degrees.
  claim every method {
    if old @controller.element == :upper and relies_on_upper(@controller) {
      @controller.element == :upper or @tank.layers[8] >= tank.heat_at(700)
    }
  }

  // An element that has been found burned out is never the one that's on.
  claim if @controller.element is some(on) { not @controller.diagnosis.alarms.has(burnout_of(on)) }

  // **Alarms.** Only a part that's really broken is ever blamed.
  claim every fault in @controller.diagnosis.alarms { @faults.has(fault) }

  // That's because the books hold nothing against a sound part but the thermometers' rounding.
  claim @controller.diagnosis.missing_ml >= 0
  claim @faults.has(:leak) or @controller.diagnosis.missing_ml == 0
  claim @faults.has(:upper_element) or @controller.diagnosis.upper_shortfall <= unseen_joules(@tank)
  claim @faults.has(:lower_element) or @controller.diagnosis.lower_shortfall <= unseen_joules(@tank)
  claim @faults.has(:stuck_relay)
    or @controller.diagnosis.surplus <= diagnosis.rounding_joules - unseen_joules(@tank)

  // **The panel.** package.stet keeps these three methods to the panel's code, and no other
  // method does their jobs.
  claim every method except [set_minimum] { @controller.minimum == old @controller.minimum }
  claim every method except [damage, repair] { identical(@faults, old @faults) }
  claim every method except [repair] {
    Fault.all.all(fault => has_alarm(self, fault) or not has_alarm(old self, fault))
  }

  // **Vacations.** Only time and requests change one.
  claim every method except [step, request] {
    @controller.vacation.steps_left == old @controller.vacation.steps_left
  }

  // Nothing but time without a draw makes the house seem empty.
  claim every method except [step] {
    @controller.vacation.quiet_steps == old @controller.vacation.quiet_steps
  }

pub Heater is Bytes

pub fn Heater.new() -> Heater {
  water = Tank.new()
  Heater { tank: water, controller: Controller(sensors.read(water)) }
}

// The element that has power. One changeover relay feeds both, so there's no state for two.
pub fn Heater.powered(self) -> Element? {
  if @is_tripped { return none }
  if @controller.element is none and @faults.has(:stuck_relay) {
    :lower
  } else {
    @controller.element
  }
}

// Runs for one step.
pub fn Heater.step(edit self, demand: Demand) {
  // **One element.** A step never takes more electricity than one element does.
  claim @tank.heated - old @tank.heated <= tank.element_joules

  // It takes none while the heater is tripped, or in a pause unless the relay is stuck.
  claim if old @is_tripped { @tank.heated == old @tank.heated }
  claim if old @controller.is_paused() and not @faults.has(:stuck_relay) {
    @tank.heated == old @tank.heated
  }

  // An element that's switched on does heat the water, unless it has burned out.
  claim if old @controller.element is some(on)
      and not old @is_tripped
      and not @faults.has(burnout_of(on)) {
    @tank.heated == old @tank.heated + tank.element_joules
  }

  // A fault that shows adds to the evidence of it, which detection.stet follows to an alarm.
  claim every fault: Fault {
    if shows(old self, fault) {
      evidence(self, fault) >= evidence(old self, fault) + 30_000
        and (has_alarm(self, fault) or evidence(self, fault) <= diagnosis.rounding_joules)
    }
  } by {
    cases fault
  }

  claim if @faults.has(:leak) {
    @controller.diagnosis.missing_ml == old @controller.diagnosis.missing_ml + 20
      and (has_alarm(self, :leak) or @controller.diagnosis.missing_ml < 1_000)
  }

  // An event goes on until its time is up or an obstacle arises, and a vacation until its time is
  // up.
  claim carries_on(old @controller, @controller, 1)
  claim @controller.vacation.steps_left == max(old @controller.vacation.steps_left - 1, 0)

  // A wait counts down, and once it's over, the heater doesn't rest while the tank needs heat.
  claim waits_as_due(old @controller, @controller, 1)
  claim if @controller.wait_steps_left == 0
      and not @controller.is_paused()
      and not @is_tripped
      and not has_alarm(self, :lower_element)
      and @controller.vacation.phase() is not :cooling {
    @controller.element is not none or @tank.layers[1] >= tank.heat_at(500)
  }

  // Any draw shows that someone is home.
  claim @controller.vacation.quiet_steps
    == if demand > 0 { 0 } else { old @controller.vacation.quiet_steps + 1 }

  outflow = hot_share(demand, @tank)
  leakage = if @faults.has(:leak) { leak_flow } else { 0 }
  @tank.step(outflow, leakage, @heating())
  if @tank.hottest() >= tank.heat_at(trip_temperature) { @is_tripped = true }

  readings = sensors.read(@tank, outflow + leakage, outflow, @is_tripped)
  proof the_gain_is_estimated_closely(old @tank, @tank, @controller.readings, readings)
  @controller.step(readings)
  proof readings_are_cautious(@tank, @controller.readings, @controller.minimum)
  proof a_hot_tank_meets_any_minimum(@tank, @controller.minimum)
  proof a_hot_top_makes_117_liters(@tank)
  spec alarms = @controller.diagnosis.alarms
  prove every fault: Fault {
    if alarms.has(fault) { @faults.has(fault) }
  } by {
    cases fault
  }
}

// The element that has power and hasn't burned out.
fn Heater.heating(self) -> Element? {
  element = try @powered()
  if @faults.has(burnout_of(element)) { none } else { element }
}

// How much of `demand` the mixing valve takes from the tank. The rest is cold water. It rounds
// up, so that even a trickle shows on the meter.
fn hot_share(demand: Demand, water: Tank) -> Demand {
  claim (result > 0) == (demand > 0)

  wanted = tank.heat_at(sensors.shower_temperature)
  if water.hottest() <= wanted { demand } else { (demand * wanted).ceil_div(water.hottest()) }
}

// This is all that a remote caller or a booking can do to the heater.
pub fn Heater.request(edit self, request: Request, booking: BookingId? = none) -> Answer {
  claim if result is :declined(_) { identical(self, old self) }

  // A pause is accepted exactly when there's enough water, and no trip or alarm.
  claim if request is :start(:pause, _) {
    (result is :accepted)
      == (@controller.readings.usable_ml() >= @controller.minimum * 1_000
        and not @is_tripped
        and @controller.diagnosis.alarms.is_empty())
  }

  claim if request is :start(kind, steps) and result is :accepted {
    @controller.event is some(event)
      and event.kind == kind
      and event.steps_left == steps
      and event.booking == booking
      and @controller.events_started == old @controller.events_started + 1
  }

  // A preheat starts at once if there's any room.
  claim if request is :start(:preheat, _) and result is :accepted { uses_its_room(self) }

  // Only an event is ever declined, and only for an obstacle that's really there.
  claim (result is :declined(_))
    == (request is :start(kind, _) and is_obstructed(old @controller, kind))
  claim if request is :start(kind, _) and result is :declined(obstacle) {
    stands_in_the_way(@controller, obstacle, kind)
  }

  // RESUME ends an event. The rest leave it to go on, unless they're an obstacle to it.
  claim if request is :resume { @controller.event is none }
  claim if request is :vacation(_) | :home | :stagger(_) {
    carries_on(old @controller, @controller, 0)
  }

  claim @controller.vacation.steps_left * tank.step_seconds == match request {
    :vacation(days) => days * 86_400
    :home => 0
    :start(_, _) | :resume | :stagger(_) => old @controller.vacation.steps_left * tank.step_seconds
  }

  claim @controller.delay_minutes
    == if request is :stagger(minutes) { minutes } else { old @controller.delay_minutes }

  @controller.request(request, booking)
}

// ## What can only be done at the heater

pub fn Heater.set_minimum(edit self, minimum: Minimum) {
  claim @controller.minimum == minimum

  @controller.set_minimum(minimum)
}

// Returns false if the tank is still too hot for the cutoff to close.
pub fn Heater.press_reset(edit self) -> Bool {
  // It works exactly when the whole tank is below 75 degrees.
  claim @is_tripped == (old @is_tripped and @tank.layers.any(heat => heat >= tank.heat_at(750)))
  claim result == not @is_tripped
  claim if not result { identical(self, old self) }

  if not @is_tripped { return true }
  if @tank.hottest() >= tank.heat_at(reset_temperature) { return false }
  @is_tripped = false
  @resets += 1
  @controller.notice_reset()
  true
}

pub fn Heater.damage(edit self, fault: Fault) { @faults.add(fault) }

// Mends every fault. A trip still needs the button.
pub fn Heater.repair(edit self) {
  claim @faults.is_empty() and @controller.diagnosis.alarms.is_empty()

  @faults = Set()
  @controller.clear_alarms()
}
