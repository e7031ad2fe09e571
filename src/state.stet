// The stored data. Rows are kept in memory, and each change is synced to disk before it's shown.
import server/saved_state { Tx }
import server/store
import ./ledger { Ledger }

pub type State { pub ledger: Ledger = Ledger.new() }
pub State is store.Tables

pub const database = saved_state.Database<State>.new()

pub State is saved_state.Stored {
  keeps_jobs = true

  fn rules(_before: State, _after: State, edit _tx: Tx) {}
}
