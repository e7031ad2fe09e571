import ./fresh_count { Arrival, Fixture, Happening, expect_fresh_count, unretracted }
import ./sheet { sheet_for }

test "however events arrive, a sheet at each point is the one that was shown then, and a fresh count" (
  arrivals: List<Arrival>,
) {
  var ledger = Ledger.new(), arrived = Map<Int, Happening>()
  var shown: List<List<Sheet>> = [Fixture.all.map(fixture => sheet_for(ledger, fixture.name))]
  for arrival in arrivals {
    (seq, happening) = arrival.after(arrived)
    if not arrived.has(seq) { arrived[seq] = happening }
    ledger.receive(seq, happening.event())
    while arrived.has(ledger.applied_through + 1) {
      ledger.apply_ready(1)
      shown.push(Fixture.all.map(fixture => sheet_for(ledger, fixture.name)))
    }
  }

  for at, sheets in shown {
    var so_far = copy arrived
    so_far.retain((seq, _) => seq <= at)
    for index, fixture in Fixture.all {
      sheet = sheet_at(ledger, fixture.name, at)
      expect sheet == sheets[index]
      expect sheet_at(ledger, fixture.name, sheet.revision) == sheet
      expect_fresh_count(sheet, unretracted(so_far, fixture))
    }
  }
}

test "a starter who came straight back on had their minutes while their lineup stood" {
  feed: List<Happening> = [
    :play(:derby, 6, :substitution, :al, :al),
    :play(:derby, 0, :lineup, :al, none),
    :retraction(2),
  ]

  var ledger = Ledger.new()
  for index, happening in feed { ledger.receive(index + 1, happening.event()) }
  ledger.apply_ready(feed.size)
  expect [1, 2, 3].map(at => sheet_at(ledger, "derby", at).players[0].minutes) == [0, 6, 0]
}
