// What the server saves, which is the whole simulation: the heater, its household, its bookings
// and their time.
import server/saved_state
import server/store
import ./booking { Window }
import ./heater { Heater }
import ./household { Household }
import ./requests { BookingId }
import ./schedule { Schedule }

pub type State {
  pub heater: Heater = Heater(),
  pub household: Household = Household(),
  pub readonly schedule: Schedule = Schedule(),
  pub readonly steps: Size = 0,  // since midnight on the first day
}

pub State is store.Tables

pub State is saved_state.Stored {
  // Only Heater.press_reset counts a reset, and package.stet lets only the panel call that. So no
  // other code can clear a trip, even by putting a new heater in place of the old one.
  fn rules(before: State, after: State, edit tx: saved_state.Tx) {
    is_cleared = before.heater.is_tripped and not after.heater.is_tripped
    was_pressed = after.heater.resets > before.heater.resets
    kept = tx.keeps_rule("only the reset button clears a trip", not is_cleared or was_pressed)
    proved require kept
  }
}

pub const database = saved_state.Database<State>.new()

pub fn State.new() -> State { State {} }

pub fn State.advance(edit self, steps: Size) {
  claim if old @heater.is_tripped { @heater.is_tripped }

  for _ in 0..steps {
    @heater.step(@household.draw(@steps))
    @steps += 1
    @schedule.follow(@steps)
  }
}

pub fn State.book(edit self, window: Window) -> BookingId { @schedule.book(window, @steps) }

pub fn State.cancel(edit self, id: BookingId) { @schedule.cancel(id) }
