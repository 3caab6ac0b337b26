// What the heater's sensors measure, and what can be worked out from that alone. There's a
// thermometer on each layer, which reads in tenths of a degree, and a meter on each pipe.
import ./tank { Element, Flow, Tank, Temperature, layer_count, layer_ml }

// Water is usable if it's hot enough for a shower.
pub const shower_temperature = 400

pub data Readings {
  temperatures: [Temperature; layer_count],  // from the bottom up
  inflow: Flow,                              // in the latest step
  outflow: Flow,
  is_tripped: Bool,  // whether the overheating cutoff is open
}

pub fn read(
  water: Tank,
  inflow: Flow = 0,
  outflow: Flow = 0,
  is_tripped: Bool = false,
) -> Readings {
  var temperatures: [Temperature; layer_count] = [tank.inlet_temperature; layer_count]
  for at, heat in water.layers { temperatures[at] = tank.temperature_of(heat) }

  Readings { temperatures, inflow, outflow, is_tripped }
}

pub fn Readings.at(self, element: Element) -> Temperature { @temperatures[element.layer] }

// The water that came in during the step, and didn't come out at the taps.
pub fn Readings.missing_ml(self) -> Int { @inflow - @outflow }

// The heat in the tank, above that of cold water.
pub fn Readings.stored_joules(self) -> Int {
  @temperatures.sum(temperature => tank.heat_at(temperature))
}

// The heat that it would take to bring every layer that an element can reach up to `target`.
pub fn Readings.joules_to_reach(self, target: Temperature) -> Int {
  reachable = @temperatures[Element.lower.layer..]
  reachable.sum(temperature => max(target - temperature, 0)) * tank.joules_per_tenth
}

// How much shower water the hot layers have the heat for, when they're mixed with cold water. A
// shower gets less, since drawing them stirs in the cooler layers.
pub fn Readings.usable_ml(self) -> Int { @temperatures.sum(temperature => shower_ml(temperature)) }

fn shower_ml(temperature: Temperature) -> Size {
  if temperature < shower_temperature { return 0 }
  layer_ml * (temperature - tank.inlet_temperature) / (shower_temperature - tank.inlet_temperature)
}

expect shower_ml(399) == 0
expect shower_ml(400) == 16_000
expect shower_ml(700) == 32_000
expect read(Tank.new()).usable_ml() == 288_000
