// Words what the heater tells its callers.
import ./tank { Tank }

// The temperature of each layer, from the top down.
pub fn layers(water: Tank) -> Text {
  water.layers.reversed().map(heat => tenths(tank.temperature_of(heat))).join(" ")
}

fn tenths(number: Size) -> Text { "{number / 10}.{number % 10}" }
