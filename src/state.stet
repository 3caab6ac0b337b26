// What the server saves.
import server/saved_state
import server/store
import ./heater { Heater }

pub type State { pub readonly heater: Heater = Heater() }

pub State is store.Tables

pub State is saved_state.Stored {
  fn rules(_before: State, _after: State, edit _tx: saved_state.Tx) {}
}

pub const database = saved_state.Database<State>.new()
