// Facts about the tank and its readings, most of which the proof of Heater.step cites.
part of heater

// The thermometers round down, so they never show more usable water than there is.
proof fn readings_are_cautious(water: Tank, readings: sensors.Readings, liters: Minimum) {
  require readings_match(water, readings)
  claim if readings.usable_ml() >= liters * 1_000 { holds_shower_water(water, liters) }
}

// Nor do they miss as much as a liter, so `low_water` is never an excuse. The other claims about
// that obstacle take the sensors' word for it.
pub proof fn low_water_is_real(heater: Heater) {
  require stands_in_the_way(heater.controller, :low_water, :pause)

  spec at_40_degrees = 300 * 6_698
  claim 16 * heater.tank.layers.sum(heat => if heat >= at_40_degrees { heat } else { 0 })
    < (heater.controller.minimum + 1) * at_40_degrees
}

proof fn readings_miss_only_rounding(water: Tank, readings: sensors.Readings) {
  require readings_match(water, readings)
  claim water.layers.sum() == readings.stored_joules() + unseen_joules(water)
  claim 0 <= unseen_joules(water) <= diagnosis.rounding_joules
}

// Apart from rounding, the heat that a step really gave is within the diagnosis's estimate.
proof fn the_gain_is_estimated_closely(
  was: Tank,
  now: Tank,
  before: sensors.Readings,
  after: sensors.Readings,
) {
  require readings_match(was, before), readings_match(now, after)
  require after.missing_ml() == 0 or after.missing_ml() == leak_flow
  require tank.has_lost_a_step(was, now, after.outflow, after.missing_ml())

  spec gained = diagnosis.joules_gained(before, after)
  claim gained.least
    <= now.heated - was.heated + unseen_joules(was) - unseen_joules(now)
    <= gained.most
  claim gained.most <= gained.least + 15_000
  claim 0 <= unseen_joules(now) <= diagnosis.rounding_joules

  readings_miss_only_rounding(was, before)
  readings_miss_only_rounding(now, after)
}

// The thermostat only rests when the lower element's layer is at 50 degrees, and the layers above
// that are no cooler.
proof fn a_hot_tank_meets_any_minimum(water: Tank, liters: Minimum) {
  claim if tank.temperature_of(water.layers[Element.lower.layer]) >= 500 {
    holds_shower_water(water, liters)
  }
}

proof fn a_hot_top_makes_117_liters(water: Tank) {
  claim if tank.temperature_of(water.layers[Element.upper.layer]) >= 650 {
    holds_shower_water(water, 117)
  }
}
