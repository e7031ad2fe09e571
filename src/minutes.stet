// How long a player has been on the pitch.
import ./event { Action, Minute, Play, PlayerId }
import ./soundness { substitutes_off }

pub fn player_leaving(action: Action) -> PlayerId? {
  match action {
    :substitution(change) => change.off
    :foul(foul) => if foul.sent_off { foul.player } else { none }
    :pass(_) | :shot(_) | :goal(_) | :lineup(_) | :other => none
  }
}

pub fn player_joining(action: Action) -> PlayerId? {
  if action is :substitution(change) { change.on } else { none }
}

// `moves` has the match's plays that take the player on or off, in any order. Only their first
// spell counts, so that the minutes never pass a substitution off.
pub fn minutes_played(moves: [Play], player: PlayerId, elapsed: Minute) -> Minute {
  claim result <= elapsed
  claim every move in moves {
    if substitutes_off(move, player) { result <= move.minute }
  }

  // A player who neither came on nor went off has played all of it.
  claim if moves.is_empty() { result == elapsed }

  var end = elapsed
  for move in moves {
    if player_leaving(move.action) == player { end = min(end, move.minute) }
  }

  var came_on: Minute? = none
  for move in moves {
    if player_joining(move.action) == player and move.minute <= (came_on else end) {
      came_on = move.minute
    }
  }

  // A player whom no substitution had brought on by then started the match.
  end - (came_on else 0)
}
