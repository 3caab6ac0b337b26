// The heater's decisions. It knows the tank only through the sensors.
import bytes { Bytes }
import ./sensors { Readings }
import ./tank { Element }
import ./thermostat

pub type Controller {
  pub readonly readings: Readings,
  pub readonly element: Element? = none,  // the one that it has switched on
}

pub Controller is Bytes

pub fn Controller.new(readings: Readings) -> Controller { Controller { readings } }

// Takes the readings at the end of a step.
pub fn Controller.step(edit self, readings: Readings) {
  @readings = readings
  @decide()
}

// Every method that changes something ends with this, so that the change takes effect at once.
fn Controller.decide(edit self) {
  @element = thermostat.choose(thermostat.normal_target, @readings, @element)
}
