// What each play adds to its players' statistics.
import ./event { Action, PlayerId }

// One player's totals in one match.
pub data Counts {
  goals: Int = 0,
  assists: Int = 0,
  shots: Int = 0,
  passes: Int = 0,
  mentions: Int = 0,  // the plays that name the player at all
}

// Returns the player that an action is about, and then a different one if it names two.
pub fn players_in(action: Action) -> (PlayerId?, PlayerId?) {
  match action {
    :pass(solo) | :shot(solo) | :lineup(solo) => (solo.player, none)
    :foul(foul) => (foul.player, none)
    :goal(goal) => pair(goal.scorer, goal.assist)
    :substitution(change) => pair(change.off, change.on)
    :marker(_) | :other => (none, none)
  }
}

fn pair(first: PlayerId, second: PlayerId?) -> (PlayerId?, PlayerId?) {
  if second == first { (first, none) } else { (first, second) }
}

// Counts an action that names `player`, with a `step` of 1, or takes it back, with -1.
pub fn Counts.add(edit self, action: Action, player: PlayerId, step: Int) {
  @mentions += step
  match action {
    :pass(_) => @passes += step
    :shot(_) => @shots += step
    :goal(goal) => {
      if goal.scorer == player { @goals += step }
      if goal.assist == player { @assists += step }
    }
    :foul(_) | :substitution(_) | :lineup(_) | :marker(_) | :other => {}
  }
}
