import ./fresh_count { Arrival, Fact, Fixture, Happening, Player, first_missing }

// Each listed event and its retraction, going by the feed alone.
fn expected(
  arrived: Map<Int, Happening>,
  fixture: Fixture,
  span: Span,
  player: Player?,
) -> List<(Seq, Seq?)> {
  var listed = List<(Seq, Seq?)>()
  for seq in 1..=span.at {
    :play(played_in, minute, deed, first, second) = arrived[seq] else continue
    if played_in != fixture { continue }
    if player is some(it) and not Fact { minute, deed, first, second }.names(it) { continue }
    var by: Seq? = none
    for later in reverse seq + 1..span.at + 1 {
      if arrived[later] is :retraction(target) and target == seq { by = later }
    }

    if seq > span.since or (by is some(later) and later > span.since) { listed.push((seq, by)) }
  }

  listed
}

type Arrivals = List<Arrival> where it.size <= 40

test "between any two points, just the plays that were applied or retracted are listed" (
  arrivals: Arrivals,
  fixture: Fixture,
  player: Player?,
) {
  var ledger = Ledger.new(), arrived = Map<Int, Happening>()
  for arrival in arrivals {
    (seq, happening) = arrival.after(arrived)
    if not arrived.has(seq) { arrived[seq] = happening }
    ledger.receive(seq, happening.event())
    ledger.apply_ready(arrived.size)
  }

  for at in 0..first_missing(arrived) {
    for since in 0..=at {
      span = Span { since, at }
      page = causes_in(ledger, fixture.name, span, player?.name, from: "")
      expect page.items.map(it => (it.seq, it.retracted_by))
        == expected(arrived, fixture, span, player)
    }
  }
}
