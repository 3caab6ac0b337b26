// Moves the simulation forward as real time passes. Every change to the state is made here, after
// any time that was missed, so that such time never counts against a command.
//
// The clock counts a tick whenever a step falls due, and each tick is either taken or skipped.
// - Ticks that pass in a stall, which is a freeze or a hung save, are taken once it's over.
// - Ticks that pass while saves fail are skipped, so time stands still.
// - No ticks pass while the server is down.
import tasks
import server/rules
import ./state { State, database }
import ./tank { step_seconds }

// Simulated seconds per real second. At 0, time stands still.
pub type Speed = Int where 0 <= it <= 3_600

// How often `run` takes the steps that are due.
const interval = 1s

// A change only catches up if some step has been due for this long.
// - `run` has no slack, since keeping up is its job.
// - A command only catches up on steps that `run` has missed. With no slack, at a high speed, even
//   a command that changes nothing would have steps to save, and the others would write twice.
const run_slack = 0s
const command_slack = interval

pub type Pace { speed: Speed, started: MonotonicTime, first_tick: Size, last_skipped_tick: Int = 0 }

pub shared port Ticker = Pace { current, skip_to }

// It goes on from the saved tick.
pub fn Pace.new(speed: Speed) -> Pace {
  Pace { speed, started: Clock.monotonic(), first_tick: database.state().tick }
}

fn Pace.current(self) -> Pace { self }

fn Pace.skip_to(edit self, tick: Int) { @last_skipped_tick = tick }

fn Pace.tick_at(self, time: MonotonicTime) -> Int {
  @first_tick + (time - @started).ms() * @speed / (step_seconds * 1_000)
}

// The last tick that was taken is in the state, so changes that are under way together never take
// the same one.
fn Pace.steps_due(self, state: State, time: MonotonicTime) -> Size {
  max(@tick_at(time) - max(state.tick, @last_skipped_tick), 0)
}

// Takes all the steps that are due, if any has been for `slack` or longer.
pub fn Pace.catch_up(self, edit state: State, slack: Duration) {
  claim if old state.heater.is_tripped { state.heater.is_tripped }
  claim if old state.is_on_schedule() { state.is_on_schedule() }

  // Many steps take time themselves, so it then looks at the clock again.
  while @steps_due(state, Clock.monotonic() - slack) > 0 {
    now = Clock.monotonic()
    state.advance(@steps_due(state, now))
    state.tick = @tick_at(now)
  }
}

// Catches up and then runs the action, in one save. This is the only code that changes the store.
inline fn save<T: Copy + Owned>(slack: Duration, action: pure fn(edit State) -> T) -> T {
  pace = Ticker.current()
  database.change(rules.no_caller(), (state, _) => {
    pace.catch_up(edit state, slack)
    action(edit state)
  })
}

// Saves a command's change, and returns its result.
pub inline fn change<T: Copy + Owned>(command: pure fn(edit State) -> T) -> T {
  wait_for_earlier_saves()
  save(command_slack, command)
}

// The store would run a command at once, even while an earlier save is hung, and the rest of that
// stall would then count against it. A change with no action only returns once that's over.
fn wait_for_earlier_saves() {
  save(command_slack, _ => {})
}

// Keeps the simulation up with the clock, until it's canceled. A step counts only once it's saved.
pub fn run() {
  var are_saves_failing = false
  while tasks.sleep(interval) is :woke {
    pace = Ticker.current()
    if pace.steps_due(database.state(), Clock.monotonic()) == 0 { continue }

    save(run_slack, _ => {}) catch e {
      if tasks.is_canceled() { return }
      if not are_saves_failing {
        Log.line("time stands still until the heater can be saved: {e}")
      }

      Ticker.skip_to(pace.tick_at(Clock.monotonic()))
      are_saves_failing = true
      continue
    }

    are_saves_failing = false
  }
}
