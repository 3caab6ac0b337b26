// What the server saves, which is the whole simulation: the heater, its household and their time.
import server/saved_state
import server/store
import ./heater { Heater }
import ./household
import ./requests { Answer, Request }

pub type State {
  pub readonly heater: Heater = Heater(),
  pub readonly steps: Size = 0,  // since midnight on the first day
}

pub State is store.Tables

pub State is saved_state.Stored {
  fn rules(_before: State, _after: State, edit _tx: saved_state.Tx) {}
}

pub const database = saved_state.Database<State>.new()

pub fn State.new() -> State { State {} }

pub fn State.advance(edit self, steps: Size) {
  for _ in 0..steps {
    @heater.step(household.demand(@steps))
    @steps += 1
  }
}

pub fn State.request(edit self, request: Request) -> Answer { @heater.request(request) }
