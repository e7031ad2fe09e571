// A match's statistics, as a dashboard is shown them.
import json { Json }
import ./counts { Counts }
import ./event { MatchId, Minute, PlayerId }
import ./ledger { Ledger }
import ./minutes { minutes_played }

pub data Sheet { match_id: MatchId, revision: Int, elapsed: Minute, players: List<Line> }
pub Sheet is Json { match_id as "match" }

pub data Line {
  player: PlayerId,
  goals: Int,
  assists: Int,
  shots: Int,
  passes: Int,
  minutes: Minute,
}

// Lists the players in the order of their ids.
pub fn sheet_for(ledger: Ledger, match_id: MatchId) -> Sheet {
  elapsed = ledger.elapsed(match_id)
  var players = List<Line>()
  for ((_, player), counts) in ledger.counts.all().under(match_id).to_list() {
    if counts.mentions == 0 { continue }
    Counts { goals, assists, shots, passes, mentions: _ } = counts
    minutes = minutes_played(ledger.moves(match_id, player), player, elapsed)
    players.push(Line { player, goals, assists, shots, passes, minutes })
  }

  Sheet { match_id, revision: ledger.revision(match_id), elapsed, players }
}
