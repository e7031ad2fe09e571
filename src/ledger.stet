// Every event that has arrived, and how far they've been applied. The fields are private, so only
// this module's functions can change them.
import json { Json }
import server/store
import ./event { Event, Seq, max_seq }

pub type Status =
  | held  // It has arrived, and waits for the events before it.
  | applied

pub data Entry { event: Event, status: Status }

// A number in the sequence, or 0 for the place before the first.
pub type Position = Int where 0 <= it <= max_seq

pub type Ledger {
  entries: store.Table<Seq, Entry> = store.Table(),
  pub readonly applied_through: Position = 0,
}

pub Ledger is store.Tables

pub fn Ledger.new() -> Ledger { Ledger {} }

// The numbers from `from` to `to`, including both.
pub data Gap is Json { from: Seq, to: Seq }

// Holds an event until its turn. The first event to arrive with a number is the one that's kept.
pub fn Ledger.receive(edit self, seq: Seq, event: Event) {
  if not @entries.has(seq) { @entries.insert(seq, Entry { event, status: :held }) }
}

// Applies held events in order, until it comes to a gap or has applied `limit` of them.
pub fn Ledger.apply_ready(edit self, limit: Size) {
  for _ in 0..limit {
    if not @apply_next() { break }
  }
}

// Returns false if the next event hasn't arrived.
fn Ledger.apply_next(edit self) -> Bool {
  seq = Seq.of(@applied_through + 1) else return false
  entry = @entries.get(seq) else return false
  @entries.put(seq, Entry { ..entry, status: :applied })
  @applied_through = seq
  true
}

pub fn Ledger.held_count(self) -> Int { @entries.size() - @applied_through }

// Returns the missing numbers that stop the first held event from being applied.
pub fn Ledger.gap(self) -> Gap? {
  next = try Seq.of(@applied_through + 1)
  first_held = try @entries.all().from(next).limit(1).keys().first()
  if first_held == next { none } else { Gap { from: next, to: first_held - 1 } }
}
