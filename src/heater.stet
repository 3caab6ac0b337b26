// The whole appliance: the tank, its controller, and the wiring and plumbing between them.
import bytes { Bytes }
import ./controller { Controller, Minimum }
import ./requests { Answer, Request }
import ./sensors
import ./tank { Element, Flow, Tank }

pub type Heater { pub readonly tank: Tank, pub readonly controller: Controller }
  // **Pauses.** There's no pause while usable water is below the household's minimum.
  claim if @controller.is_paused() {
    @controller.readings.usable_ml() >= @controller.minimum * 1_000
  }

pub Heater is Bytes

pub fn Heater.new() -> Heater {
  water = Tank.new()
  Heater { tank: water, controller: Controller(sensors.read(water)) }
}

// The element that has power. One changeover relay feeds both, so there's no state for two.
pub fn Heater.powered(self) -> Element? { @controller.element }

// Runs for one step, in which the taps ask for `demand` of water at shower temperature.
pub fn Heater.step(edit self, demand: Flow) {
  // **One element.** A step never takes more electricity than one element does.
  claim @tank.heated - old @tank.heated <= tank.element_joules

  powered = @powered()
  outflow = hot_share(demand, @tank)
  @tank.draw(outflow)
  @tank.cool()
  if powered is some(element) { @tank.heat(element) }

  @controller.step(sensors.read(@tank, outflow))
}

// How much of `demand` the mixing valve takes from the tank. The rest is cold water.
fn hot_share(demand: Flow, water: Tank) -> Flow {
  wanted = tank.heat_at(sensors.shower_temperature)
  if water.hottest() <= wanted { demand } else { demand * wanted / water.hottest() }
}

// This is all that a remote caller can do to the heater.
pub fn Heater.request(edit self, request: Request) -> Answer {
  claim if result is :declined(_) { identical(self, old self) }

  @controller.request(request)
}

// ## What can only be done at the heater

pub fn Heater.set_minimum(edit self, minimum: Minimum) { @controller.set_minimum(minimum) }
