// What the server keeps on disk.
import server/saved_state
import server/store
import ./schedule { Schedule }

pub type State { pub schedule: Schedule = Schedule() }

pub State is store.Tables

pub State is saved_state.Stored {
  // A Schedule's table is private, and its methods keep its rules.
  fn rules(_before: State, _after: State, edit _tx: saved_state.Tx) {}
}

pub const database = saved_state.Database<State>.new()
