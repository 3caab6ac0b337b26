// The water in the tank, as a stack of equal layers. Heat is counted in whole joules above the cold
// water that comes in, so that none is lost to rounding.
import bytes { Bytes }

pub const step_seconds = 10  // Time passes in steps of this length.
pub const steps_per_minute = 60 / step_seconds
pub const steps_per_hour = 60 * steps_per_minute
pub const steps_per_day = 24 * steps_per_hour

pub const layer_count = 12
pub const layer_ml = 16_000  // The tank holds 192 liters.

// Temperatures are in tenths of a degree Celsius.
pub const inlet_temperature = 100
const room_temperature = 180
const new_tank_temperature = 550
const boiling_temperature = 1_000

// What it takes to warm one layer by a tenth of a degree.
pub const joules_per_tenth = 6_698
const boiling_heat = (boiling_temperature - inlet_temperature) * joules_per_tenth

// What an element of 4,500 watts adds in a step.
pub const element_joules = 4_500 * step_seconds

// In each step, a layer loses one part in this many of its heat above the room's. That's 1.8 watts
// per degree for the whole tank.
const insulation = 44_650

// The layer that each element is in. Heat rises, so an element doesn't warm the layers below it.
pub table Element | layer: Size {
  upper           | 8
  lower           | 1
}

pub type Flow = Int where 0 <= it <= layer_ml  // in milliliters per step
pub type Temperature = Int where inlet_temperature <= it <= boiling_temperature
pub type Heat = Int where 0 <= it <= boiling_heat

pub fn heat_at(temperature: Temperature) -> Heat {
  (temperature - inlet_temperature) * joules_per_tenth
}

// Rounds down.
pub fn temperature_of(heat: Heat) -> Temperature { inlet_temperature + heat / joules_per_tenth }

// About how much a tank that holds this much heat loses to the room in a step.
pub fn standby_joules(stored: Int) -> Int {
  (stored - layer_count * heat_at(room_temperature)) / insulation
}

pub const new_tank_joules = layer_count * heat_at(new_tank_temperature)

pub type Tank {
  pub readonly layers: [Heat; layer_count],  // from the bottom up

  // These are in joules, since the tank was new.
  pub readonly heated: Int = 0,  // put in by the elements
  pub readonly used: Int = 0,    // drawn by the household
  pub readonly lost: Int = 0,    // to the room and to leaks
}
  // Warmer water is never below cooler water.
  claim @layers.is_sorted()

  // **Energy.** What went in is still stored, or was used, or was lost.
  claim @layers.sum() == new_tank_joules + @heated - @used - @lost

pub Tank is Bytes

pub fn Tank.new() -> Tank {
  Tank { layers: [heat_at(new_tank_temperature); layer_count] }
}

// The heat of the top layer, which the taps draw from.
pub fn Tank.hottest(self) -> Heat { @layers[layer_count - 1] }

// Runs for one step, with these flows and at most one element.
pub fn Tank.step(edit self, outflow: Flow, leakage: Flow, heating: Element?) {
  require @hottest() + element_joules <= boiling_heat
  spec given = if heating is none { 0 } else { element_joules }
  claim @heated == old @heated + given
  claim @hottest() <= max(old @hottest(), heat_at(room_temperature)) + given
  claim if heating is some(element) {
    @hottest()
      <= max(old @hottest(), max(old @layers[element.layer], heat_at(room_temperature)) + given)
  }

  claim has_lost_a_step(old self, self, outflow, leakage)

  @draw(outflow)
  @leak(leakage)
  prove 0 <= @lost - old @lost <= old @layers[0] * leakage / layer_ml
  @cool()
  if heating is some(element) { @heat(element) }
}

// Whether the heat that has left is what these flows and the room take in a step.
pub spec fn has_lost_a_step(was: Tank, now: Tank, outflow: Int, leakage: Int) -> Bool {
  leaked = now.lost - was.lost - standby_joules(now.layers.sum())
  now.used == was.used + was.hottest() * outflow / layer_ml
    and -14 <= leaked <= was.layers[0] * leakage / layer_ml + 14
}

// Hot water leaves at the top, and the cold water that replaces it pushes part of each layer up
// into the next.
pub fn Tank.draw(edit self, flow: Flow) {
  claim every at in 0..layer_count { @layers[at] <= old @layers[at] }
  claim @used == old @used + old @hottest() * flow / layer_ml

  var layers = @layers, from_below = 0
  for edit heat in layers {
    rising = share(heat, flow)
    heat = heat - rising + from_below
    from_below = rising
  }

  prove layers.is_sorted()
  @layers = stratified(layers)
  @used += from_below
}

// Water leaks from the bottom layer, and cold water replaces it.
pub fn Tank.leak(edit self, flow: Flow) {
  claim @hottest() == old @hottest()
  claim every at in 0..layer_count { @layers[at] <= old @layers[at] }
  claim @lost == old @lost + old @layers[0] * flow / layer_ml

  leaked = share(@layers[0], flow)
  @layers[0] -= leaked
  @lost += leaked
}

// Each layer moves one step toward the room's temperature.
pub fn Tank.cool(edit self) {
  claim every at in 0..layer_count {
    @layers[at] <= max(old @layers[at], heat_at(room_temperature))
  }

  claim (@lost - old @lost - standby_joules(old @layers.sum())).abs() <= layer_count

  var layers = @layers, lost = 0
  for edit heat in layers {
    loss = (heat - heat_at(room_temperature)) / insulation
    heat -= loss
    lost += loss
  }

  @layers = stratified(layers)
  @lost += lost
}

// Runs one element for one step.
pub fn Tank.heat(edit self, element: Element) {
  require @hottest() + element_joules <= boiling_heat
  claim @hottest() <= max(old @hottest(), old @layers[element.layer] + element_joules)
  claim @heated == old @heated + element_joules

  var layers = @layers
  layers[element.layer] += element_joules
  @layers = stratified(layers)
  @heated += element_joules
}

// The heat that leaves a layer with this much of its water.
fn share(heat: Heat, flow: Flow) -> Heat { heat * flow / layer_ml }

// Warmer water rises until it meets water that's at least as warm.
fn stratified(take layers: [Heat; layer_count]) -> [Heat; layer_count] {
  claim if (old layers).is_sorted() { result == old layers }

  layers.sort()
  layers
}
