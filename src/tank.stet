// The water in the tank, as a stack of equal layers. Heat is counted in whole joules above the cold
// water that comes in, so that none is lost to rounding.
import bytes { Bytes }

pub const layer_count = 12
pub const layer_ml = 16_000  // The tank holds 192 liters.

// Temperatures are in tenths of a degree Celsius.
pub const inlet_temperature = 100
pub const boiling_temperature = 1_000
pub const delivery_temperature = 550  // A new tank is full of water at this temperature.

// What it takes to warm one layer by a tenth of a degree.
pub const joules_per_tenth = 6_698
const boiling_heat = (boiling_temperature - inlet_temperature) * joules_per_tenth

pub type Temperature = Int where inlet_temperature <= it <= boiling_temperature
pub type Heat = Int where 0 <= it <= boiling_heat

pub fn heat_at(temperature: Temperature) -> Heat {
  (temperature - inlet_temperature) * joules_per_tenth
}

// Rounds down.
pub fn temperature_of(heat: Heat) -> Temperature { inlet_temperature + heat / joules_per_tenth }

pub type Tank {
  pub readonly layers: [Heat; layer_count],  // from the bottom up
}

pub Tank is Bytes

pub fn Tank.new() -> Tank {
  Tank { layers: [heat_at(delivery_temperature); layer_count] }
}
