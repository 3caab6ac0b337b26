// What the server saves, which is the whole simulation: the heater, its household, its bookings
// and their time.
import server/saved_state
import server/store
import ./booking { Window }
import ./heater { Heater }
import ./household { Household }
import ./requests { Answer, BookingId, Request }
import ./schedule { Schedule }

pub type State {
  pub heater: Heater = Heater(),
  pub household: Household = Household(),
  pub readonly schedule: Schedule = Schedule(),
  pub readonly steps: Size = 0,  // since midnight on the first day
}

pub State is store.Tables

pub State is saved_state.Stored {
  // Only Heater.press_reset counts a reset, and package.stet lets only the panel call that. So no
  // other code can clear a trip, even by putting a new heater in place of the old one.
  fn rules(before: State, after: State, edit tx: saved_state.Tx) {
    is_cleared = before.heater.is_tripped and not after.heater.is_tripped
    was_pressed = after.heater.resets > before.heater.resets
    kept = tx.keeps_rule("only the reset button clears a trip", not is_cleared or was_pressed)
    proved require kept
  }
}

pub const database = saved_state.Database<State>.new()

pub fn State.new() -> State { State {} }

pub fn State.advance(edit self, steps: Size) {
  claim if old @heater.is_tripped { @heater.is_tripped }

  for _ in 0..steps { @step() }
}

fn State.step(edit self) {
  (event, heated) = (@heater.controller.event, @heater.tank.heated)
  @heater.step(@household.draw(@steps))
  @steps += 1
  @schedule.record_step(event, @heater.tank.heated - heated)
  @follow_bookings()
}

pub fn State.request(edit self, request: Request) -> Answer {
  answer = @heater.request(request)
  if answer is :accepted {
    if request is :start(_, _) | :resume { @schedule.override() }
    @follow_bookings()
  }

  answer
}

pub fn State.book(edit self, window: Window) -> BookingId {
  id = @schedule.book(window, @steps)
  @follow_bookings()
  id
}

pub fn State.cancel(edit self, id: BookingId) {
  @schedule.cancel(id)
  if @heater.controller.event?.booking == id { _ = @heater.request(:resume) }
  @follow_bookings()
}

// Every step and every command ends with this.
pub fn State.follow_bookings(edit self) { @schedule.follow(edit @heater, @steps) }
