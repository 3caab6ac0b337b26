// The whole appliance: the tank, its controller, and the wiring and plumbing between them.
import bytes { Bytes }
import ./controller { Controller, Minimum }
import ./faults { Fault, burnout_of }
import ./requests { Answer, Request }
import ./sensors
import ./tank { Element, Tank }

const trip_temperature = 850
const reset_temperature = 750  // The reset button does nothing until the tank is cooler than this.

const leak_flow = 20  // That's 7.2 liters an hour.

// What the taps ask for in a step, in milliliters at shower temperature. That's up to 90 liters a
// minute.
pub type Demand = Int where 0 <= it <= 15_000

pub type Heater {
  pub readonly tank: Tank,
  pub readonly controller: Controller,
  pub readonly faults: Set<Fault> = Set(),  // what's really broken, which the controller can't see

  // The overheating cutoff. It's wired ahead of the relays, so it works even if one is stuck.
  pub readonly is_tripped: Bool = false,
  pub readonly resets: Size = 0,  // how many trips the button has cleared
}
  // **Trips.** Only the button on the heater clears a trip.
  claim every method except [press_reset] {
    if old @is_tripped { @is_tripped }
  }
  claim every method except [press_reset] { @resets == old @resets }

  // **Pauses.** There's no pause while usable water is below the household's minimum.
  claim if @controller.is_paused() {
    @controller.readings.usable_ml() >= @controller.minimum * 1_000
  }

pub Heater is Bytes

pub fn Heater.new() -> Heater {
  water = Tank.new()
  Heater { tank: water, controller: Controller(sensors.read(water)) }
}

// The element that has power. One changeover relay feeds both, so there's no state for two.
pub fn Heater.powered(self) -> Element? {
  if @is_tripped { return none }
  if @controller.element is none and @faults.has(:stuck_relay) {
    :lower
  } else {
    @controller.element
  }
}

// Runs for one step.
pub fn Heater.step(edit self, demand: Demand) {
  // **One element.** A step never takes more electricity than one element does.
  claim @tank.heated - old @tank.heated <= tank.element_joules

  powered = @powered()
  outflow = hot_share(demand, @tank)
  leakage = if @faults.has(:leak) { leak_flow } else { 0 }
  @tank.draw(outflow)
  @tank.leak(leakage)
  @tank.cool()
  if powered is some(element) and not @faults.has(burnout_of(element)) { @tank.heat(element) }
  if @tank.hottest() >= tank.heat_at(trip_temperature) { @is_tripped = true }

  @controller.step(sensors.read(@tank, outflow + leakage, outflow, @is_tripped))
}

// How much of `demand` the mixing valve takes from the tank. The rest is cold water.
fn hot_share(demand: Demand, water: Tank) -> Demand {
  wanted = tank.heat_at(sensors.shower_temperature)
  if water.hottest() <= wanted { demand } else { demand * wanted / water.hottest() }
}

// This is all that a remote caller can do to the heater.
pub fn Heater.request(edit self, request: Request) -> Answer {
  claim if result is :declined(_) { identical(self, old self) }

  @controller.request(request)
}

// ## What can only be done at the heater

pub fn Heater.set_minimum(edit self, minimum: Minimum) { @controller.set_minimum(minimum) }

// Returns false if the tank is still too hot for the cutoff to close.
pub fn Heater.press_reset(edit self) -> Bool {
  if not @is_tripped { return true }
  if @tank.hottest() >= tank.heat_at(reset_temperature) { return false }
  @is_tripped = false
  @resets += 1
  @controller.notice_reset()
  true
}

pub fn Heater.damage(edit self, fault: Fault) { @faults.add(fault) }

// Mends every fault. A trip still needs the button.
pub fn Heater.repair(edit self) {
  @faults = Set()
  @controller.clear_alarms()
}
