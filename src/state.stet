// The stored data. Rows are kept in memory, and each change is synced to disk before it's shown.
import server/saved_state { Tx }
import server/store
import ./ledger { Ledger }
import ./soundness { is_sound, revises_changes }

pub type State { pub ledger: Ledger = Ledger.new() }
pub State is store.Tables

pub const database = saved_state.Database<State>.new()

pub State is saved_state.Stored {
  keeps_jobs = true

  // This runs after every change. If a rule is broken, nothing is saved.
  fn rules(before: State, after: State, edit tx: Tx) {
    events_are_kept = after.ledger.entries.all_changes(before.ledger.entries, (_, was, now) => {
      was is none or was?.event == now?.event
    })

    tx.guard_rule("an event is never replaced or removed", events_are_kept)

    if not tx.skips_proof {
      // No change leaves a total that differs from a fresh count, or counts anything past a gap.
      proved require if is_sound(before.ledger) { is_sound(after.ledger) }

      // Dashboards only hear of a change through its match's revision.
      proved require if is_sound(before.ledger) { revises_changes(before.ledger, after.ledger) }
    }
  }
}
