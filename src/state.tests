import ./event { Seq }

fn state_after(seq: Seq) -> State {
  var state = State {}
  state.ledger.receive(seq, :unreadable)
  state.ledger.apply_ready(1)
  state
}

test "a change gets a catch-up job only if it leaves an event held" {
  seq = each(1, 2)
  var tx = saved_state.fake_tx("", Moment.epoch())
  expect not catch_up.is_queued(tx)
  saved_state.run_rules(State {}, state_after(seq), edit tx)
  expect tx.broken_rule is none and catch_up.is_queued(tx) == (seq == 2)
}
