import ./fresh_count { Fixture, Happening, Player }
import ./sheet { Sheet, sheet_for }

fn Sheet.line(self, player: Player) -> Line? {
  @players.first_where(it => it.player == player.name)
}

// A retraction is of one of the first 30 events.
type Feed = List<Happening> where it.size <= 40

test "between any two points, the changes are just how the sheets that were shown then differ" (
  feed: Feed,
  fixture: Fixture,
) {
  var ledger = Ledger.new(), shown: List<Sheet> = [sheet_for(ledger, fixture.name)]
  for index, happening in feed {
    ledger.receive(index + 1, happening.event())
    ledger.apply_ready(1)
    shown.push(sheet_for(ledger, fixture.name))
  }

  for at, after in shown {
    for since, before in shown[..at + 1] {
      change = change_in(ledger, fixture.name, Span { since, at })
      if before.elapsed == after.elapsed and before.players == after.players {
        expect change is none
        continue
      }

      differing = Player.all.filter(player => before.line(player) != after.line(player))
      expect change == MatchChange {
        match_id: fixture.name,
        elapsed: ElapsedChange { before: before.elapsed, after: after.elapsed },
        players: differing.map(player => LineChange {
          player: player.name,
          before: before.line(player),
          after: after.line(player),
        }),
      }
    }
  }
}
