// The saved job that asks for gaps. src/ingest.stet runs it.
import server/jobs { Queue }
import server/saved_state { Tx }
import ./ledger { Ledger }

// While any event is held, this queue has one job, which works through the gaps in order. The job
// holds nothing, since the ledger says what's missing at each try.
pub data CatchUp {}
pub CatchUp is Queue { name = "catch-up" }

const job_owner = "feed"

pub fn is_queued(tx: Tx) -> Bool { CatchUp {}.count_for(tx, job_owner) > 0 }

// It's inline so that the proofs of the store's rules can see what it leaves alone.
pub inline fn queue_if_needed(ledger: Ledger, edit tx: Tx) {
  if ledger.holds_events() and not is_queued(tx) { CatchUp {}.add(edit tx, job_owner, "") }
}
