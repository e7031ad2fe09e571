// How a match's sheet differs between two points in the feed.
import json { Json }
import ./counts { Counts }
import ./event { MatchId, Minute, PlayerId }
import ./ledger { Ledger, Span }
import ./past_sheet { Past, net_counts, sheet_at }
import ./sheet { Line }

pub data MatchChange { match_id: MatchId, elapsed: ElapsedChange, players: List<LineChange> }
pub MatchChange is Json { match_id as "match" }

pub data ElapsedChange { before: Minute, after: Minute }

// A line is none if the player isn't on that sheet.
pub data LineChange { player: PlayerId, before: Line?, after: Line? }
pub LineChange is Json { writes_null = true }

// Returns none if the elapsed time and every line are the same at both points.
pub fn change_in(ledger: Ledger, match_id: MatchId, span: Span) -> MatchChange? {
  if not differs(ledger, match_id, span) { return none }
  before = sheet_at(ledger, match_id, span.since)
  after = sheet_at(ledger, match_id, span.at)
  MatchChange {
    match_id,
    elapsed: ElapsedChange { before: before.elapsed, after: after.elapsed },
    players: changed_lines(before.players, after.players),
  }
}

// One reply may have to pass over every match of a season, so this counts neither sheet. While the
// elapsed time is the same, only a player whom the span's plays name can have another line.
fn differs(ledger: Ledger, match_id: MatchId, span: Span) -> Bool {
  if ledger.revision_at(match_id, span.at) <= span.since { return false }
  before = Past(ledger, match_id, span.since)
  after = Past(ledger, match_id, span.at)
  before.elapsed != after.elapsed or net_counts(ledger, match_id, span).any((player, net) => {
    net != Counts { mentions: net.mentions }
      or before.minutes(ledger, player) != after.minutes(ledger, player)
  })
}

// Both lists are in order of id, and so is the result.
fn changed_lines(before: [Line], after: [Line]) -> List<LineChange> {
  var changes = List<LineChange>(), i = 0, j = 0
  while i < before.size or j < after.size {
    if j == after.size or (i < before.size and before[i].player < after[j].player) {
      changes.push(LineChange { player: before[i].player, before: before[i], after: none })
      i += 1
    } else if i == before.size or after[j].player < before[i].player {
      changes.push(LineChange { player: after[j].player, before: none, after: after[j] })
      j += 1
    } else {
      if before[i] != after[j] {
        changes.push(LineChange { player: after[j].player, before: before[i], after: after[j] })
      }

      i += 1
      j += 1
    }
  }

  changes
}
