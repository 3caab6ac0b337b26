// Moves the simulation forward as real time passes. Every change to the state is made here, after
// any time that was missed, so that such time never counts against a command.
import tasks
import server/rules
import ./state { State, database }
import ./tank { step_seconds }

// Simulated seconds per real second. At 0, time stands still.
pub type Speed = Int where 0 <= it <= 3_600

// How often the steps are taken. One that has been due for longer than this was missed.
const interval = 1s

// Counts a tick whenever a step falls due. The state has the last tick that it took a step for, so
// changes that are under way together never take the same one.
pub type Pace {
  speed: Speed,
  started: MonotonicTime,
  first_tick: Size,
  stalled_until: Int = 0,  // Ticks up to this one are skipped, since they couldn't be saved.
}

pub shared port Ticker = Pace { current, stall }

// It goes on from the saved tick, so time stands still while the server is down.
pub fn Pace.new(speed: Speed) -> Pace {
  Pace { speed, started: Clock.monotonic(), first_tick: database.state().tick }
}

fn Pace.current(self) -> Pace { self }

fn Pace.stall(edit self, until: Int) { @stalled_until = until }

fn Pace.tick_at(self, time: MonotonicTime) -> Int {
  @first_tick + (time - @started).ms() * @speed / (step_seconds * 1_000)
}

fn Pace.steps_due(self, state: State, time: MonotonicTime) -> Size {
  max(@tick_at(time) - max(state.tick, @stalled_until), 0)
}

// Takes the steps that are due, if any has been for `slack` or longer.
pub fn Pace.catch_up(self, edit state: State, slack: Duration) {
  claim if old state.heater.is_tripped { state.heater.is_tripped }
  claim if old state.is_on_schedule() { state.is_on_schedule() }

  // Many steps take time themselves, so it then looks at the clock again.
  while @steps_due(state, Clock.monotonic() - slack) > 0 {
    now = Clock.monotonic()
    state.advance(@steps_due(state, now))
    state.tick = @tick_at(now)
  }
}

// Saves a command's change, and returns its result.
pub inline fn change<T: Copy + Owned>(command: pure fn(edit State) -> T) -> T {
  // The store would run the command while an earlier save is still hung, so this waits for those.
  change_on_time(_ => {})
  change_on_time(command)
}

inline fn change_on_time<T: Copy + Owned>(action: pure fn(edit State) -> T) -> T {
  pace = Ticker.current()
  database.change(rules.no_caller(), (state, _) => {
    pace.catch_up(edit state, slack: interval)
    action(edit state)
  })
}

// Runs until it's canceled. A step counts only once it's saved, so the simulation stands still
// while the disk is failing, as it does while the server is down.
pub fn run() {
  var is_stalled = false
  while tasks.sleep(interval) is :woke {
    pace = Ticker.current()
    if pace.steps_due(database.state(), Clock.monotonic()) == 0 { continue }

    database.change(rules.no_caller(), (state, _) => pace.catch_up(edit state, slack: 0s)) catch e {
      if tasks.is_canceled() { return }
      if not is_stalled {
        Log.line("time stands still until the heater can be saved: {e}")
      }

      Ticker.stall(pace.tick_at(Clock.monotonic()))
      is_stalled = true
      continue
    }

    is_stalled = false
  }
}
