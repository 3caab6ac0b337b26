// Words what the heater tells its callers.
import ./heater { Heater }
import ./tank { Tank }

const joules_per_watt_hour = 3_600

pub fn status(heater: Heater) -> Text {
  readings = heater.controller.readings
  fields: List<Text> = [
    "element={heater.powered()?.name else "none"}",
    "usable_l={readings.usable_ml() / 1_000}",
    "stored_wh={readings.stored_joules() / joules_per_watt_hour}",
  ]
  fields.join(" ")
}

// The temperature of each layer, from the top down.
pub fn layers(heater: Heater) -> Text {
  heater.controller.readings.temperatures.reversed().map(number => tenths(number)).join(" ")
}

// Where every joule has gone. These are the simulation's own figures, and not the sensors'.
pub fn energy(water: Tank) -> Text {
  sources = "initial_j={tank.new_tank_joules} heated_j={water.heated}"
  "{sources} stored_j={water.layers.sum()} used_j={water.used} lost_j={water.lost}"
}

fn tenths(number: Size) -> Text { "{number / 10}.{number % 10}" }
