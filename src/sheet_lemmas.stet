// What follows from the claims on a sheet.
part of sheet

// What would wrong a player, however their spell is worked out.
pub proof fn minutes_are_fair(ledger: Ledger, match_id: MatchId, line: Line) {
  require sheet_for(ledger, match_id).players.has(line)

  spec elapsed = sheet_for(ledger, match_id).elapsed
  spec player = line.player

  // Nobody gains minutes after being sent off.
  claim every seq: Seq {
    if counted_play(ledger, match_id, seq) is some(play) and sends_off(play, player) {
      line.minutes <= play.minute
    }
  }

  // A substitute gains none on the bench, and loses none after coming on.
  claim every seq: Seq {
    if on_at(ledger, match_id, player, seq) is some(minute)
        and (every other: Seq {
          other == seq or on_at(ledger, match_id, player, other) is none
        }) {
      (if is_entrance(ledger, match_id, player, minute) { line.minutes <= elapsed - minute })
        and every until in minute..=elapsed {
          if stays_until(ledger, match_id, player, until) { line.minutes >= until - minute }
        }
    }
  }

  // A starter loses none before going off.
  claim if (every seq: Seq { on_at(ledger, match_id, player, seq) is none }) {
    every until in 0..=elapsed {
      if stays_until(ledger, match_id, player, until) { line.minutes >= until }
    }
  }

  // Nobody who took part before the minute that they first went off is shown as having played none.
  claim every seq: Seq {
    every exit: Seq {
      if named_at(ledger, match_id, player, seq) is some(seen)
          and off_at(ledger, match_id, player, exit) is some(left)
          and seen < left
          and stays_until(ledger, match_id, player, left) {
        line.minutes > 0
      }
    }
  }
}

// Whether nothing takes the player off before this minute.
spec fn stays_until(ledger: Ledger, match_id: MatchId, player: PlayerId, minute: Int) -> Bool {
  every seq: Seq {
    minute <= (off_at(ledger, match_id, player, seq) else minute)
  }
}

// Whether coming on at this minute can't be a starter's return.
spec fn is_entrance(ledger: Ledger, match_id: MatchId, player: PlayerId, minute: Int) -> Bool {
  stays_until(ledger, match_id, player, minute + 1)
    or (stays_until(ledger, match_id, player, minute)
      and not is_named_before(ledger, match_id, player, minute))
}

// A dashboard is told when `revision` changes, so it's never left with an old sheet. State.rules
// shows that every saved change meets the requirements.
pub proof fn new_sheet_has_higher_revision(before: Ledger, after: Ledger, match_id: MatchId) {
  require is_sound(before), is_sound(after), revises_changes(before, after)
  claim after.revision(match_id) > before.revision(match_id)
    or sheet_for(after, match_id) == sheet_for(before, match_id)

  if is_unchanged(before, after, match_id) {
    was = sheet_for(before, match_id)
    now = sheet_for(after, match_id)
    prove every line in was.players { now.players.has(line) } by {
      keeps_line(before, after, match_id, line)
    }

    prove every line in now.players { was.players.has(line) } by {
      keeps_line(after, before, match_id, line)
    }

    same_members_sorted(now.players, was.players, (a, b) => a.player < b.player)
  }
}

proof fn keeps_line(before: Ledger, after: Ledger, match_id: MatchId, line: Line) {
  require is_sound(before), is_sound(after), is_unchanged(before, after, match_id)
  require sheet_for(before, match_id).players.has(line)
  claim sheet_for(after, match_id).players.has(line)

  now = sheet_for(after, match_id)
  prove plays_naming(after, match_id, line.player) == plays_naming(before, match_id, line.player)
  if now.players.first_where(it => it.player == line.player) is some(kept) {
    same_minutes(before, after, match_id, line.player, now.elapsed, line.minutes, kept.minutes)
    prove kept == line
  }
}

proof fn same_minutes(
  before: Ledger,
  after: Ledger,
  match_id: MatchId,
  player: PlayerId,
  elapsed: Int,
  was: Int,
  now: Int,
) {
  require is_unchanged(before, after, match_id)
  require is_time_played(before, match_id, player, elapsed, was)
  require is_time_played(after, match_id, player, elapsed, now)
  claim now == was
}
