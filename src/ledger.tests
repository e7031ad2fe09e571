import server/saved_state
import ./event { Play, Solo }
import ./state { State }

fn pass_by(player: Str) -> Event {
  :play(Play { match_id: "m", minute: 1, action: :pass(Solo { player }) })
}

fn Ledger.take_in(edit self, seq: Seq, event: Event) {
  @receive(seq, event)
  @apply_ready(100)
}

test "events past a gap are held until it's filled" {
  var ledger = Ledger {}
  for seq in [1, 4, 5, 7] { ledger.take_in(seq, pass_by("ann")) }
  expect ledger.applied_through == 1 and ledger.held_count() == 3
  expect ledger.gap() == Gap { from: 2, to: 3 }

  ledger.take_in(3, pass_by("ann"))
  expect ledger.applied_through == 1 and ledger.gap() == Gap { from: 2, to: 2 }

  ledger.take_in(2, pass_by("ann"))
  expect ledger.applied_through == 5 and ledger.gap() == Gap { from: 6, to: 6 }

  ledger.take_in(6, pass_by("ann"))
  expect ledger.applied_through == 7 and ledger.held_count() == 0 and ledger.gap() is none
}

test "a number that arrives again is ignored, whether it's applied or held" {
  var ledger = Ledger {}
  for seq in [1, 3] { ledger.take_in(seq, pass_by("ann")) }
  for seq in [1, 3] { ledger.take_in(seq, pass_by("bo")) }
  expect ledger.entries.get(1) == Entry { event: pass_by("ann"), status: :applied }
  expect ledger.entries.get(3) == Entry { event: pass_by("ann"), status: :held }
}

test "a backlog is applied a batch at a time, and isn't a gap" {
  var ledger = Ledger {}
  for seq in 1..=5 { ledger.receive(seq, pass_by("ann")) }
  ledger.apply_ready(2)
  expect ledger.applied_through == 2 and ledger.held_count() == 3 and ledger.gap() is none
}

test "the highest number leaves a gap like any other" {
  var ledger = Ledger {}
  ledger.take_in(max_seq, pass_by("ann"))
  expect ledger.gap() == Gap { from: 1, to: max_seq - 1 }
}

// Returns whether the store's rules allow this edit of a ledger that has applied one pass.
fn may_save(change: fn(edit Ledger)) -> Bool {
  var before = State {}
  before.ledger.take_in(1, pass_by("ann"))
  var after = copy before, tx = saved_state.fake_tx("", Moment.epoch())
  change(edit after.ledger)
  saved_state.run_rules(before, after, edit tx)
  tx.broken_rule is none
}

test "a saved event can be retracted, but never replaced or removed" {
  expect may_save(ledger => ledger.take_in(2, :retraction(1)))
  expect not may_save(ledger => ledger.entries.remove(1))
  expect not may_save(ledger => ledger.entries.put(1, Entry {
    event: pass_by("bo"),
    status: :applied,
  }))
}
