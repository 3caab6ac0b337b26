// Tries the rules in NOTES.md on generated lives of a heater. The checks are written from the
// rules' words, and measure the water itself and not what the sensors say of it.
import ./controller { Minimum }
import ./faults { Fault }
import ./heater { Demand, Heater }
import ./replies { number }
import ./report
import ./requests { Request, steps_in }
import ./state { State }
import ./tank { steps_per_minute }

type Happening =
  | remote(Request)
  | set_minimum(Minimum)
  | damage(Fault)
  | repair
  | press_reset
  | run(minutes: u8, demand: Demand)
  | shower(minutes: u8)
  | rest(minutes: u8)

// Water that's at least 40 degrees, stretched with water at 10.
fn shower_liters(heater: Heater) -> F64 {
  var liters = 0.0
  for heat in heater.tank.layers {
    degrees = 10.0 + F64(heat) / 66_980.0
    if degrees >= 40.0 { liters += 16.0 * (degrees - 10.0) / 30.0 }
  }

  liters
}

pub fn check(heater: Heater) {
  is_short = shower_liters(heater) < F64(heater.controller.minimum)
  is_home = heater.controller.vacation.quiet_steps < tank.steps_per_day
  if is_short { expect not heater.controller.is_paused() }
  if is_short and is_home and heater.faults.is_empty() and not heater.is_tripped {
    expect heater.powered() is not none
  }

  // The upper element alone keeps the top four layers at 65 degrees, which is good for 117 liters.
  alarms = heater.controller.diagnosis.alarms
  has_only_upper = alarms.has(:lower_element) and not heater.faults.has(:upper_element)
  if has_only_upper and is_home and not heater.is_tripped and heater.powered() != :upper {
    expect heater.tank.layers.last_items(4).all(heat => heat >= 55 * 66_980)
    expect shower_liters(heater) >= 117.0
  }

  if heater.controller.wait_steps_left > 0 and heater.controller.vacation.phase() is not :cooling {
    expect not is_short and not alarms.has(:lower_element)
  }

  expect heater.tank.layers.all(heat => heat < 76 * 66_980)  // That's 86 degrees.
  expect heater.controller.diagnosis.alarms.all(fault => heater.faults.has(fault))
}

fn run(edit heater: Heater, minutes: Int, demand: Demand) {
  for _ in 0..minutes * steps_per_minute {
    allowed_joules = if heater.is_tripped { 0 } else { 45_000 }
    heated = heater.tank.heated
    heater.step(demand)
    expect heater.tank.heated - heated <= allowed_joules
    check(heater)
  }
}

fn live(happenings: [Happening]) -> Heater {
  var heater = Heater()
  for happening in happenings {
    was_tripped = heater.is_tripped
    match happening {
      :remote(request) => _ = heater.request(request)
      :set_minimum(minimum) => heater.set_minimum(minimum)
      :damage(fault) => heater.damage(fault)
      :repair => heater.repair()
      :press_reset => _ = heater.press_reset()
      :run(minutes, demand) => run(edit heater, minutes, demand)
      :shower(minutes) => run(edit heater, minutes / 8, 1_500)
      :rest(minutes) => run(edit heater, minutes, 0)
    }

    if was_tripped and happening is not :press_reset { expect heater.is_tripped }
    check(heater)
  }

  heater
}

test "the rules hold whatever happens to a heater" (happenings: List<Happening>) {
  _ = live(happenings)
}

// Generated lives seldom run long enough to overheat.
test "the rules hold whatever happens after a trip" (happenings: List<Happening>) {
  overheating: List<Happening> = [:damage(:stuck_relay), :rest(180)]
  _ = live(overheating + happenings)
}

test "the rules hold whatever happens after the lower element burns out" (
  happenings: List<Happening>,
) {
  burnout: List<Happening> = [:damage(:lower_element), :shower(240)]
  _ = live(burnout + happenings)
}

test "the rules hold whatever happens in the longest wait" (happenings: List<Happening>) {
  waiting: List<Happening> = [:remote(:stagger(120)), :remote(:start(:pause, 6)), :shower(80)]
  _ = live(waiting + happenings)
}

test "a sound heater raises no alarm and never trips" (happenings: List<Happening>) {
  heater = live(happenings.filter(happening => happening is not :damage(_)))
  expect heater.controller.diagnosis.alarms.is_empty() and not heater.is_tripped
}

test "running hotter never trips the heater, or gets another part blamed" (
  happenings: List<Happening>,
) {
  burnout: List<Happening> = [:damage(:lower_element), :shower(240)]
  heater = live(burnout + happenings.filter(happening => happening is not :damage(_) | :repair))
  expect heater.controller.diagnosis.alarms.keys() == [:lower_element] and not heater.is_tripped
}

fn offered_wh(heater: Heater) -> Int {
  var state = State()
  state.heater = heater
  number(report.status(state), "room_wh")
}

// Generated lives seldom leave the tank nearly full, so half of these end with an earlier preheat.
test "a preheat that has the time stores all the room that was offered" (
  happenings: List<Happening>,
  earlier_minutes: u8?,
) {
  var heater = live(happenings.filter(happening => happening is not :damage(_)))
  _ = heater.request(:home)
  if earlier_minutes is some(minutes) {
    _ = heater.request(:start(:preheat, steps_in(1_440)))
    run(edit heater, minutes, 0)
    _ = heater.request(:start(:pause, steps_in(1)))
  }

  (offered, heated) = (offered_wh(heater), heater.tank.heated)
  expect heater.request(:start(:preheat, steps_in(240))) == :accepted
  while heater.powered() is not none { heater.step(0) }

  // The thermometers round down, which can add 21 Wh to the offer.
  expect (heater.tank.heated - heated) / 3_600 >= offered - 21
  expect offered_wh(heater) == 0
}
