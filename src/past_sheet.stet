// A match's sheet as it stood at an earlier point in the feed. It's counted afresh from the saved
// events, so nothing else has to be kept for it.
import ./counts { Counts, players_in }
import ./event { MatchId, Minute, Play, PlayerId }
import ./ledger { Ledger, Position }
import ./minutes { spell_end, spell_start }
import ./sheet { Line, Sheet }

pub fn sheet_at(ledger: Ledger, match_id: MatchId, at: Position) -> Sheet {
  plays = ledger.plays_at(match_id, at)
  elapsed = plays.map(it => it.minute).max() else 0
  var players = by_player(plays).map((player, own) => line_for(player, own, elapsed))
  players.sort_by(line => line.player[..])
  Sheet { match_id, revision: ledger.revision_at(match_id, at), elapsed, players }
}

// Returns the plays that name each player.
fn by_player(plays: [Play]) -> Map<PlayerId, List<Play>> {
  var named = Map<PlayerId, List<Play>>()
  for play in plays {
    (first, second) = players_in(play.action)
    if first is some(player) { named.get_or_insert(player, []).push(play) }
    if second is some(player) { named.get_or_insert(player, []).push(play) }
  }

  named
}

fn line_for(player: PlayerId, own: [Play], elapsed: Minute) -> Line {
  var counts = Counts {}
  for play in own { counts.add(play.action, player, 1) }
  end = spell_end(own, player, elapsed)
  start = spell_start(own, player, end, () => own.any(play => play.minute < end))
  Line {
    player,
    goals: counts.goals,
    assists: counts.assists,
    shots: counts.shots,
    passes: counts.passes,
    minutes: end - start,
  }
}
