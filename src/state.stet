// The stored data. Rows are kept in memory, and each change is synced to disk before it's shown.
import server/jobs { Queue }
import server/saved_state { Tx }
import server/store
import ./catch_up
import ./ledger { Ledger }
import ./soundness { has_held_event, is_sound, keeps_history, keeps_retractions, revises_changes }

pub type State { pub ledger: Ledger = Ledger.new() }
pub State is store.Tables

pub const database = saved_state.Database<State>.new()

pub State is saved_state.Stored {
  keeps_jobs = true

  // A gap is only asked for by the catch-up job, so no change is left to remember to add it.
  fn add_to_change(_before: State, edit after: State, edit tx: Tx) {
    claim if is_sound(old after.ledger) and has_held_event(old after.ledger) {
      catch_up.is_queued(old tx) or Queue.add called
    }

    catch_up.queue_if_needed(after.ledger, edit tx)
  }

  // This runs after every change. If a rule is broken, nothing is saved.
  fn rules(before: State, after: State, edit tx: Tx) {
    events_are_kept = after.ledger.entries.all_changes(before.ledger.entries, (_, was, now) => {
      was is none or was?.event == now?.event
    })

    tx.guard_rule("an event is never replaced or removed", events_are_kept)

    is_catching_up = not after.ledger.holds_events() or catch_up.is_queued(tx)
    tx.guard_rule("a catch-up job is queued while any event is held", is_catching_up)

    if not tx.skips_proof {
      // The other rules would all hold of a change that forgot events, and their totals with them.
      proved require keeps_history(before.ledger, after.ledger)

      // What's been said about a point in the feed has to stay true.
      proved require if is_sound(before.ledger) { keeps_retractions(before.ledger, after.ledger) }

      // No change leaves a total that differs from a fresh count, or counts anything past a gap.
      proved require if is_sound(before.ledger) { is_sound(after.ledger) }

      // Dashboards only hear of a change through its match's revision.
      proved require if is_sound(before.ledger) { revises_changes(before.ledger, after.ledger) }
    }
  }
}
