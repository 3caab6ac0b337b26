// Vacation mode. A caller says how long the household will be away, but the tank is only left to
// cool once the taps agree. Otherwise a vacation would be a pause with no minimum.
import bytes { Bytes }
import ./requests { Days }
import ./tank { steps_per_day, steps_per_hour }

// Heating starts again this long before the end. A cold tank takes under three hours.
const rewarming_steps = 6 * steps_per_hour

pub type Phase =
  | off
  | waiting    // Hot water was drawn in the last day, so the tank is kept hot.
  | cooling    // The house is empty.
  | rewarming  // The household is due back.

pub type Vacation {
  pub readonly steps_left: Size = 0,
  pub readonly quiet_steps: Size = 0,  // since hot water was last drawn
}

pub Vacation is Bytes

pub fn Vacation.new() -> Vacation { Vacation {} }

pub fn Vacation.phase(self) -> Phase {
  if @steps_left == 0 { return :off }
  if @steps_left <= rewarming_steps { return :rewarming }
  if @quiet_steps >= steps_per_day { :cooling } else { :waiting }
}

pub fn Vacation.start(edit self, days: Days) { @steps_left = days * steps_per_day }

pub fn Vacation.end(edit self) { @steps_left = 0 }

pub fn Vacation.step(edit self, is_drawing: Bool) {
  if @steps_left > 0 { @steps_left -= 1 }
  @quiet_steps = if is_drawing { 0 } else { @quiet_steps + 1 }
}
