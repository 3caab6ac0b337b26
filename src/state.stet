// What the server saves, which is the whole simulation: the heater, its household and their time.
import server/saved_state
import server/store
import ./heater { Heater }
import ./household { Household }

pub type State {
  pub heater: Heater = Heater(),
  pub household: Household = Household(),
  pub readonly steps: Size = 0,  // since midnight on the first day
}

pub State is store.Tables

pub State is saved_state.Stored {
  fn rules(_before: State, _after: State, edit _tx: saved_state.Tx) {}
}

pub const database = saved_state.Database<State>.new()

pub fn State.new() -> State { State {} }

pub fn State.advance(edit self, steps: Size) {
  for _ in 0..steps {
    @heater.step(@household.draw(@steps))
    @steps += 1
  }
}
