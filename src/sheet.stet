// A match's statistics, as a dashboard is shown them.
part sheet_lemmas

import json { Json }
import ./counts { Counts }
import ./event { MatchId, Minute, PlayerId, Seq }
import ./ledger { Ledger }
import ./minutes { spell_end, spell_start }
import ./soundness {
  counted_play, ends_spell, is_elapsed_time, is_fresh_count, is_named_before, is_sound,
  is_time_played, is_unchanged, named_at, off_at, on_at, plays_naming, revises_changes, revision_of,
  sends_off, starts_spell, substitutes_off,
}

pub data Sheet { match_id: MatchId, revision: Int, elapsed: Minute, players: List<Line> }
pub Sheet is Json { match_id as "match" }

pub data Line {
  player: PlayerId,
  goals: Int,
  assists: Int,
  shots: Int,
  passes: Int,
  minutes: Minute,
}

// Lists the players in the order of their ids.
pub fn sheet_for(ledger: Ledger, match_id: MatchId) -> Sheet {
  claim result.match_id == match_id and result.revision == revision_of(ledger, match_id)
  claim is_elapsed_time(ledger, match_id, result.elapsed)
  claim every line in result.players { line.minutes <= result.elapsed }
  claim every line in result.players { stops_at_substitution(ledger, match_id, line) }
  claim every line in result.players {
    is_time_played(ledger, match_id, line.player, result.elapsed, line.minutes)
  }

  claim if is_sound(ledger) {
    every line in result.players { shows_fresh_count(ledger, match_id, line) }
  }

  // It lists just the players whom a counted play names.
  claim if is_sound(ledger) {
    every player: PlayerId {
      result.players.any(line => line.player == player)
        == (plays_naming(ledger, match_id, player) != 0)
    }
  }

  // The ids rise, so it lists nobody twice.
  claim every later in 0..result.players.size {
    every earlier in 0..later {
      result.players[earlier].player < result.players[later].player
    }
  }

  elapsed = ledger.elapsed(match_id)
  named = named_rows(ledger, match_id)
  players = named.map((((_, player), counts)) => Line {
    player,
    goals: counts.goals,
    assists: counts.assists,
    shots: counts.shots,
    passes: counts.passes,
    minutes: minutes_played(ledger, match_id, player, elapsed),
  })

  Sheet { match_id, revision: ledger.revision(match_id), elapsed, players }
}

// Returns the totals of the players whom a counted play names.
fn named_rows(ledger: Ledger, match_id: MatchId) -> List<((MatchId, PlayerId), Counts)> {
  claim every (key, counts) in result {
    key.0 == match_id and ledger.counts.row(key) == counts and counts.mentions != 0
  }

  claim every player: PlayerId {
    if ledger.counts.row((match_id, player)) is some(counts) and counts.mentions != 0 {
      result.has(((match_id, player), counts))
    }
  }

  claim every later in 0..result.size {
    every earlier in 0..later { result[earlier].0.1 < result[later].0.1 }
  }

  rows = ledger.counts.all().under(match_id).to_list()

  prove every row in rows { row.0.0 == match_id }
  prove every j in 0..rows.size {
    every i in 0..j { rows[i].0.1 < rows[j].0.1 }
  }

  // The walk misses none of the match's players.
  prove every player: PlayerId {
    if ledger.counts.row((match_id, player)) is some(counts) {
      rows.has(((match_id, player), counts))
    }
  }

  rows.filter(((_, counts)) => counts.mentions != 0)
}

fn minutes_played(ledger: Ledger, match_id: MatchId, player: PlayerId, elapsed: Minute) -> Minute {
  claim is_time_played(ledger, match_id, player, elapsed, result)

  moves = ledger.moves(match_id, player)
  end = spell_end(moves, player, elapsed)
  start = spell_start(moves, player, end, () => ledger.names_before(match_id, player, end))
  prove ends_spell(ledger, match_id, player, elapsed, end)
  prove starts_spell(ledger, match_id, player, end, start)
  end - start
}

spec fn stops_at_substitution(ledger: Ledger, match_id: MatchId, line: Line) -> Bool {
  every seq: Seq {
    if counted_play(ledger, match_id, seq) is some(play) and substitutes_off(play, line.player) {
      line.minutes <= play.minute
    }
  }
}

spec fn shows_fresh_count(ledger: Ledger, match_id: MatchId, line: Line) -> Bool {
  shown = Counts {
    goals: line.goals,
    assists: line.assists,
    shots: line.shots,
    passes: line.passes,
  }

  is_fresh_count(ledger, match_id, line.player, shown)
}
