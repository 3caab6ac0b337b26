// A made-up family of four. They have habits, but no two of their days are quite the same.
import bytes { Bytes }
import random
import ./heater { Demand }
import ./tank { steps_per_day, steps_per_minute }

// A habit starts within this many minutes of its usual time.
const max_drift_minutes = 20

// Flows are in liters per minute at shower temperature, and `percent` is the share of days that
// have the habit.
table Habit     | hour: Int | minute: Int | minutes: Int | flow: Int | percent: Int {
  first_shower  | 6         | 30          | 8            | 9         | 100
  second_shower | 7         | 0           | 8            | 9         | 90
  third_shower  | 7         | 20          | 6            | 9         | 70
  breakfast     | 7         | 45          | 3            | 3         | 100
  lunch         | 12        | 30          | 4            | 3         | 50
  dishes        | 18        | 45          | 7            | 6         | 100
  bath          | 19        | 45          | 9            | 12        | 40
  late_shower   | 21        | 30          | 6            | 9         | 70
  bedtime       | 22        | 30          | 2            | 3         | 100
}

pub type TapLiters = Int where 0 <= it <= 1_000

const tap_flow = 12 * 1_000 / steps_per_minute

pub type Household {
  pub is_away: Bool = false,
  tap_ml: Size = 0,  // what's still to come from a tap that was opened by hand
}

pub Household is Bytes

pub fn Household.new() -> Household { Household {} }

// Runs a tap, beside the habits, until it has given this much. Zero closes it.
pub fn Household.open_tap(edit self, liters: TapLiters) { @tap_ml = liters * 1_000 }

// Returns what the taps ask for in this step, counting from midnight on the first day.
pub fn Household.draw(edit self, step: Size) -> Demand {
  from_tap = min(@tap_ml, tap_flow)
  @tap_ml -= from_tap
  if @is_away { from_tap } else { from_tap + demand(step) }
}

// What the habits alone ask for.
pub fn demand(step: Size) -> Demand {
  var rng = random.new(step / steps_per_day), liters_per_minute = 0
  minute = (step % steps_per_day) / steps_per_minute
  for habit in Habit.all {
    happens_today = rng.below(100) < habit.percent
    start = habit.hour * 60 + habit.minute + rng.between(-max_drift_minutes, max_drift_minutes)
    if happens_today and start <= minute < start + habit.minutes { liters_per_minute += habit.flow }
  }

  liters_per_minute * 1_000 / steps_per_minute
}
