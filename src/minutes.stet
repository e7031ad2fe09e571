// How long a player has been on the pitch.
import ./event { Action, Minute, Play, PlayerId }
import ./soundness { brings_on, takes_off }

pub fn player_leaving(action: Action) -> PlayerId? {
  match action {
    :substitution(change) => change.off
    :foul(foul) => if foul.sent_off { foul.player } else { none }
    :pass(_) | :shot(_) | :goal(_) | :lineup(_) | :marker(_) | :other => none
  }
}

pub fn player_joining(action: Action) -> PlayerId? {
  if action is :substitution(change) { change.on } else { none }
}

// `moves` has the match's plays that take the player on or off, in any order. Only their first
// spell counts, so that the minutes never pass a substitution off.
pub fn spell_end(moves: [Play], player: PlayerId, elapsed: Minute) -> Minute {
  claim result <= elapsed
  claim every move in moves {
    if takes_off(move, player) { result <= move.minute }
  }

  claim result == elapsed or any move in moves { takes_off(move, player) and move.minute == result }

  var end = elapsed
  for move in moves {
    if player_leaving(move.action) == player { end = min(end, move.minute) }
  }

  end
}

// Returns when the spell that ends at `end` began. `is_named_earlier` says whether any play before
// that minute names the player.
pub fn spell_start(
  moves: [Play],
  player: PlayerId,
  end: Minute,
  is_named_earlier: fn() -> Bool,
) -> Minute {
  came_on = came_on_at(moves, player, end)

  // One who goes off and comes on in the same minute may have done either first. The events'
  // numbers can't tell, since a corrected one comes last, but an earlier play shows a starter.
  goes_off = moves.any(move => player_leaving(move.action) == player and move.minute == end)
  came_back = goes_off and came_on == end and is_named_earlier()
  if came_back { 0 } else { came_on else 0 }
}

// Returns when the player first came on, or none if they hadn't by `end`, and so were a starter.
fn came_on_at(moves: [Play], player: PlayerId, end: Minute) -> Minute? {
  claim if result is some(minute) {
    minute <= end and any move in moves { brings_on(move, player) and move.minute == minute }
  }

  claim every move in moves {
    if brings_on(move, player) {
      if result is some(minute) { minute <= move.minute } else { move.minute > end }
    }
  }

  var came_on: Minute? = none
  for move in moves {
    if player_joining(move.action) == player and move.minute <= (came_on else end) {
      came_on = move.minute
    }
  }

  came_on
}
