// A match's sheet as it stood at an earlier point in the feed. It's worked out by undoing what has
// happened to the match since, which for a report is usually a few corrections.
import ./counts { Counts, for_each_player }
import ./event { MatchId, Minute, Play, PlayerId, max_seq }
import ./ledger { Ledger, Position, Span }
import ./minutes { spell_end, spell_start }
import ./sheet { Line, Sheet }

pub fn sheet_at(ledger: Ledger, match_id: MatchId, at: Position) -> Sheet {
  revision = ledger.revision_at(match_id, at)
  if revision == 0 { return Sheet { match_id, revision, elapsed: 0, players: [] } }

  past = Past(ledger, match_id, at)
  var players = counts_at(ledger, match_id, at).filter_map((player, counts) => Line {
    player,
    goals: counts.goals,
    assists: counts.assists,
    shots: counts.shots,
    passes: counts.passes,
    minutes: try past.minutes(ledger, player),
  })

  players.sort_by(line => line.player[..])
  Sheet { match_id, revision, elapsed: past.elapsed, players }
}

// It may also have totals of nothing, for players who weren't on the sheet.
fn counts_at(ledger: Ledger, match_id: MatchId, at: Position) -> Map<PlayerId, Counts> {
  var totals = Map<PlayerId, Counts>()
  for row in ledger.counts.all().under(match_id) { totals[row.key().1] = row.value() }
  later = Span { since: at, at: max_seq }
  add_plays(edit totals, ledger.plays_gained(match_id, later), -1)
  add_plays(edit totals, ledger.plays_lost(match_id, later), 1)
  totals
}

// Returns what a span adds to the totals of each player whom it gives a play or takes one from.
pub fn net_counts(ledger: Ledger, match_id: MatchId, span: Span) -> Map<PlayerId, Counts> {
  var net = Map<PlayerId, Counts>()
  add_plays(edit net, ledger.plays_gained(match_id, span), 1)
  add_plays(edit net, ledger.plays_lost(match_id, span), -1)
  net
}

fn add_plays(edit totals: Map<PlayerId, Counts>, plays: [Play], step: Int) {
  for play in plays {
    for_each_player(play.action, id => {
      totals.get_or_insert(id, Counts {}).add(play.action, id, step)
    })
  }
}

// A match's clock and minutes at one point. They come from the ledger's indexes of the plays that
// still count, along with the plays that counted then and have since been retracted.
pub type Past {
  match_id: MatchId,
  at: Position,
  pub readonly elapsed: Minute,
  retracted: Map<PlayerId, List<Play>>,
}

pub fn Past.new(ledger: Ledger, match_id: MatchId, at: Position) -> Past {
  lost = ledger.plays_lost(match_id, Span { since: at, at: max_seq })
  elapsed = max(ledger.latest_minute(match_id, at), lost.map(it => it.minute).max() else 0)
  Past { match_id, at, elapsed, retracted: by_player(lost) }
}

// Returns none if the player wasn't on the sheet.
pub fn Past.minutes(self, ledger: Ledger, player: PlayerId) -> Minute? {
  retracted = @retracted.get(player) else []
  if retracted.is_empty() and not ledger.has_play_by(@match_id, player, @at) { return none }
  moves = ledger.moves(@match_id, player, @at) + retracted
  end = spell_end(moves, player, @elapsed)
  start = spell_start(moves, player, end, () => {
    (ledger.plays_by(@match_id, player, @at) + retracted).any(play => play.minute < end)
  })

  end - start
}

// Returns the plays that name each player.
fn by_player(plays: [Play]) -> Map<PlayerId, List<Play>> {
  var named = Map<PlayerId, List<Play>>()
  for play in plays {
    for_each_player(play.action, player => named.get_or_insert(player, []).push(play))
  }

  named
}
