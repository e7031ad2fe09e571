const began = Moment.epoch()

fn ledger_with(seqs: [Seq]) -> Ledger {
  var ledger = Ledger.new()
  for seq in seqs { ledger.receive(seq, :unreadable) }
  ledger.apply_ready(seqs.size)
  ledger
}

test "a failure lasts until the last of its events is saved, even one that's held past a gap" {
  var unsaved = UnsavedEvents.new()
  unsaved.note_failure([1, 3], :other, began)
  unsaved.note_failure([5], :disk_full, began + 5s)
  unsaved.forget_saved(ledger_with(each([1, 3], [3, 5], [1, 5])), is_caught_up: true)
  expect unsaved.failure() == Failure { since: began, tries: 2, latest: :save(:disk_full) }

  unsaved.forget_saved(ledger_with([1, 3, 5]), is_caught_up: false)
  expect unsaved.failure() is none
}

test "once memory has been full, a failure lasts until there's nothing more to save" {
  var unsaved = UnsavedEvents.new()
  unsaved.note_failure([1], :memory_full, began)
  unsaved.forget_saved(ledger_with([1]), is_caught_up: false)
  unsaved.note_failure([2], :memory_full, began + 5s)
  unsaved.forget_saved(ledger_with([1, 2]), is_caught_up: false)
  expect unsaved.failure()?.since == began

  unsaved.forget_saved(ledger_with([1, 2]), is_caught_up: true)
  expect unsaved.failure() is none
}
