// What each play adds to its players' statistics.
import ./event { Action, PlayerId }

// One player's totals in one match.
pub data Counts {
  goals: Int = 0,
  assists: Int = 0,
  shots: Int = 0,
  passes: Int = 0,
  mentions: Int = 0,  // the plays that name the player at all
}

// Visits each player that an action names, once, even if it names them twice.
pub inline fn for_each_player(action: Action, visit: fn(PlayerId)) {
  (first, second) = players_in(action)
  if first is some(player) { visit(player) }
  if second is some(player) and second != first { visit(player) }
}

pub inline fn any_player(action: Action, test: fn(PlayerId) -> Bool) -> Bool {
  (first, second) = players_in(action)
  if first is some(player) and test(player) { return true }
  second is some(player) and test(player)
}

fn players_in(action: Action) -> (PlayerId?, PlayerId?) {
  match action {
    :pass(solo) | :shot(solo) | :lineup(solo) => (solo.player, none)
    :foul(foul) => (foul.player, none)
    :goal(goal) => (goal.scorer, goal.assist)
    :substitution(change) => (change.off, change.on)
    :marker(_) | :other => (none, none)
  }
}

// Counts an action that names `player`, with a `step` of 1, or takes it back, with -1.
pub fn Counts.add(edit self, action: Action, player: PlayerId, step: Int) {
  @mentions += step
  match action {
    :pass(_) => @passes += step
    :shot(_) => @shots += step
    :goal(goal) => {
      if goal.scorer == player { @goals += step }
      if goal.assist == player { @assists += step }
    }
    :foul(_) | :substitution(_) | :lineup(_) | :marker(_) | :other => {}
  }
}
