// A match's statistics, as a dashboard is shown them.
import json { Json }
import ./counts { Counts }
import ./event { MatchId, Minute, PlayerId, Seq }
import ./ledger { Ledger }
import ./minutes { minutes_played }
import ./soundness { counted_play, is_elapsed_time, is_fresh_count, is_sound, substitutes_off }

pub data Sheet { match_id: MatchId, revision: Int, elapsed: Minute, players: List<Line> }
pub Sheet is Json { match_id as "match" }

pub data Line {
  player: PlayerId,
  goals: Int,
  assists: Int,
  shots: Int,
  passes: Int,
  minutes: Minute,
}

// Lists the players in the order of their ids.
pub fn sheet_for(ledger: Ledger, match_id: MatchId) -> Sheet {
  claim is_elapsed_time(ledger, match_id, result.elapsed)
  claim every line in result.players { line.minutes <= result.elapsed }
  claim every line in result.players { stops_at_substitution(ledger, match_id, line) }
  claim if is_sound(ledger) {
    every line in result.players { shows_fresh_count(ledger, match_id, line) }
  }

  elapsed = ledger.elapsed(match_id)
  var players = List<Line>()
  for ((_, player), counts) in ledger.counts.all().under(match_id).to_list() {
    if counts.mentions == 0 { continue }
    Counts { goals, assists, shots, passes, mentions: _ } = counts
    minutes = minutes_played(ledger.moves(match_id, player), player, elapsed)
    players.push(Line { player, goals, assists, shots, passes, minutes })
  }

  Sheet { match_id, revision: ledger.revision(match_id), elapsed, players }
}

spec fn stops_at_substitution(ledger: Ledger, match_id: MatchId, line: Line) -> Bool {
  every seq: Seq {
    if counted_play(ledger, match_id, seq) is some(play) and substitutes_off(play, line.player) {
      line.minutes <= play.minute
    }
  }
}

spec fn shows_fresh_count(ledger: Ledger, match_id: MatchId, line: Line) -> Bool {
  shown = Counts {
    goals: line.goals,
    assists: line.assists,
    shots: line.shots,
    passes: line.passes,
  }

  is_fresh_count(ledger, match_id, line.player, shown)
}
