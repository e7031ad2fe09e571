// How a match's sheet differs between two points in the feed.
import json { Json }
import ./counts { Counts }
import ./event { MatchId, Minute, PlayerId }
import ./ledger { Ledger, Span }
import ./past_sheet { Past, net_counts, sheet_at }
import ./sheet { Line }

pub data MatchChange { match_id: MatchId, elapsed: ElapsedChange, players: List<LineChange> }
pub MatchChange is Json { match_id as "match" }

pub data ElapsedChange { before: Minute, after: Minute }

// A line is none if the player isn't on that sheet.
pub data LineChange { player: PlayerId, before: Line?, after: Line? }
pub LineChange is Json { writes_null = true }

// Returns none if the elapsed time and every line are the same at both points.
pub fn change_in(ledger: Ledger, match_id: MatchId, span: Span) -> MatchChange? {
  if not differs(ledger, match_id, span) { return none }
  before = sheet_at(ledger, match_id, span.since)
  after = sheet_at(ledger, match_id, span.at)
  MatchChange {
    match_id,
    elapsed: ElapsedChange { before: before.elapsed, after: after.elapsed },
    players: changed_lines(before.players, after.players),
  }
}

// One reply may have to pass over every match of a season, so this counts neither sheet. While the
// elapsed time is the same, only a player whom the span's plays name can have another line.
fn differs(ledger: Ledger, match_id: MatchId, span: Span) -> Bool {
  if ledger.revision_at(match_id, span.at) <= span.since { return false }
  before = Past(ledger, match_id, span.since)
  after = Past(ledger, match_id, span.at)
  before.elapsed != after.elapsed or net_counts(ledger, match_id, span).any((player, net) => {
    net != Counts { mentions: net.mentions }
      or before.minutes(ledger, player) != after.minutes(ledger, player)
  })
}

// Both lists are in order of id, and so is the result.
fn changed_lines(before: [Line], after: [Line]) -> List<LineChange> {
  spec are_in_order = is_in_order(before) and is_in_order(after)

  // Each change has the player's line on each sheet, and they differ.
  claim if are_in_order {
    every change in result { is_true_change(change, before, after) }
  }

  // Every other line is on both.
  claim every line in before { after.has(line) or result.any(it => it.before == line) }
  claim every line in after { before.has(line) or result.any(it => it.after == line) }

  claim if are_in_order {
    every later in 0..result.size {
      every earlier in 0..later { result[earlier].player < result[later].player }
    }
  }

  var changes = List<LineChange>(), i = 0, j = 0
  while i < before.size or j < after.size {
    invariant every k in 0..i {
      after.has(before[k]) or changes.any(it => it.before == before[k])
    }

    invariant every k in 0..j {
      before.has(after[k]) or changes.any(it => it.after == after[k])
    }

    invariant if are_in_order and j < after.size {
      every k in 0..i { before[k].player < after[j].player }
    }

    invariant if are_in_order and i < before.size {
      every k in 0..j { after[k].player < before[i].player }
    }

    invariant if are_in_order {
      every change in changes {
        (i == before.size or change.player < before[i].player)
          and (j == after.size or change.player < after[j].player)
      }
    }

    if j == after.size or (i < before.size and before[i].player < after[j].player) {
      changes.push(LineChange { player: before[i].player, before: before[i], after: none })
      i += 1
    } else if i == before.size or after[j].player < before[i].player {
      changes.push(LineChange { player: after[j].player, before: none, after: after[j] })
      j += 1
    } else {
      if before[i] != after[j] {
        changes.push(LineChange { player: after[j].player, before: before[i], after: after[j] })
      }

      i += 1
      j += 1
    }
  }

  changes
}

spec fn is_in_order(lines: [Line]) -> Bool {
  every later in 0..lines.size {
    every earlier in 0..later { lines[earlier].player < lines[later].player }
  }
}

spec fn is_true_change(change: LineChange, before: [Line], after: [Line]) -> Bool {
  change.before != change.after
    and is_line_of(change.before, before, change.player)
    and is_line_of(change.after, after, change.player)
}

spec fn is_line_of(line: Line?, lines: [Line], player: PlayerId) -> Bool {
  if line is some(it) {
    it.player == player and lines.has(it)
  } else {
    every other in lines { other.player != player }
  }
}
