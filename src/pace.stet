// Moves the simulation forward as real time passes.
import tasks
import server/rules
import ./state { database }
import ./tank { step_seconds }

// Simulated seconds per real second. At 0, time stands still.
pub type Speed = Int where 0 <= it <= 3_600

// Runs until it's canceled. A step counts only once it's saved, so the simulation stands still
// while the disk is failing, as it does while the server is down.
pub fn run(speed: Speed) {
  started = Clock.monotonic()
  var steps_done = 0, is_stalled = false
  while tasks.sleep(1s) is :woke {
    steps_due = (Clock.monotonic() - started).ms() * speed / (step_seconds * 1_000)
    steps = steps_due - steps_done
    steps_done = steps_due
    if steps == 0 { continue }

    database.change(rules.no_caller(), (state, _) => state.advance(steps)) catch e {
      if tasks.is_canceled() { return }
      if not is_stalled {
        Log.line("time stands still until the heater can be saved: {e}")
      }

      is_stalled = true
      continue
    }

    is_stalled = false
  }
}
