// The stored data, and the rules that it follows. Rows are kept in memory, and each change is
// synced to a log on disk before its response is sent.
import server/saved_state { Tx }
import server/store
import ./grid { Grid }

pub type State {
  pub plates: store.Table<Text, Grid> = store.Table(),  // by name
}

pub State is store.Tables

pub const database = saved_state.Database<State>.new()

pub State is saved_state.Stored {
  keeps_members = true

  // This runs after every change, whichever route made it. If a rule is broken, nothing is saved.
  fn rules(before: State, after: State, edit tx: Tx) {
    State { plates } = after  // A new table won't compile until it's listed here.

    tx.guard_rule("a plate keeps its shape", plates.all_old_rows(before.plates, _ => false))
  }
}
