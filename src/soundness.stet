// What a ledger has to be like at all times, in the spec's terms. Only claims use these.
import ./counts { Counts }
import ./event { Action, MatchId, Minute, Play, PlayerId, Seq, max_seq }
import ./ledger { Entry, Ledger }

pub spec fn is_sound(ledger: Ledger) -> Bool {
  stops_at_gaps(ledger)
    and honors_retractions(ledger)
    and matches_fresh_count(ledger)
    and has_sound_revisions(ledger)
}

pub proof fn new_ledger_is_sound() { claim is_sound(Ledger.new()) }

// Every event up to the ledger's position has arrived and been applied, and all later ones are
// held.
spec fn stops_at_gaps(ledger: Ledger) -> Bool {
  every seq: Seq {
    match ledger.entries.row(seq) {
      some(entry) => (entry.status is :held) == (seq > ledger.applied_through)
      none => seq > ledger.applied_through
    }
  }
}

// An event is marked as retracted exactly when a later event that's been applied retracts it.
spec fn honors_retractions(ledger: Ledger) -> Bool {
  (every seq: Seq {
    if ledger.entries.row(seq)?.status is some(:retracted(by)) {
      seq < by <= ledger.applied_through
        and ledger.entries.row(by)?.event is some(:retraction(target))
        and target == seq
    }
  })
    and (every by: Seq {
      if ledger.entries.row(by)?.event is some(:retraction(seq))
          and seq < by <= ledger.applied_through {
        ledger.entries.row(seq)?.status is some(:retracted(_))
      }
    })
}

spec fn matches_fresh_count(ledger: Ledger) -> Bool {
  every match_id: MatchId {
    every player: PlayerId {
      counts = ledger.counts.row((match_id, player)) else Counts {}
      is_fresh_count(ledger, match_id, player, counts)
        and counts.mentions == plays_naming(ledger, match_id, player)
    }
  }
}

pub spec fn is_fresh_count(
  ledger: Ledger,
  match_id: MatchId,
  player: PlayerId,
  counts: Counts,
) -> Bool {
  counts.goals == ledger.entries.sum(it => worth(it, match_id, player, :goal))
    and counts.assists == ledger.entries.sum(it => worth(it, match_id, player, :assist))
    and counts.shots == ledger.entries.sum(it => worth(it, match_id, player, :shot))
    and counts.passes == ledger.entries.sum(it => worth(it, match_id, player, :pass))
}

// How many of the match's counted plays name the player.
pub spec fn plays_naming(ledger: Ledger, match_id: MatchId, player: PlayerId) -> Int {
  ledger.entries.sum(it => {
    if it.status is :applied
        and it.event is :play(play)
        and play.match_id == match_id
        and names(play.action, player) {
      1
    } else {
      0
    }
  })
}

pub spec fn names(action: Action, player: PlayerId) -> Bool {
  match action {
    :pass(solo) | :shot(solo) | :lineup(solo) => solo.player == player
    :goal(goal) => goal.scorer == player or goal.assist == player
    :foul(foul) => foul.player == player
    :substitution(change) => change.off == player or change.on == player
    :marker(_) | :other => false
  }
}

type Statistic = goal | assist | shot | pass

// What one event adds to one of a player's statistics in a match.
spec fn worth(entry: Entry, match_id: MatchId, player: PlayerId, statistic: Statistic) -> Int {
  :play(play) = entry.event else return 0
  is_counted = entry.status is :applied and play.match_id == match_id
  if is_counted and credited(play.action, statistic) == player { 1 } else { 0 }
}

spec fn credited(action: Action, statistic: Statistic) -> PlayerId? {
  match (statistic, action) {
    (:goal, :goal(goal)) => goal.scorer
    (:assist, :goal(goal)) => goal.assist
    (:shot, :shot(solo)) | (:pass, :pass(solo)) => solo.player
    else => none
  }
}

// No event has been replaced or removed, and none that was applied has gone back to being held.
pub spec fn keeps_history(before: Ledger, after: Ledger) -> Bool {
  after.applied_through >= before.applied_through and every seq: Seq {
    if before.entries.row(seq) is some(entry) { after.entries.row(seq)?.event == entry.event }
  }
}

// The retraction that had taken this event out by a point in the feed, if any had.
pub spec fn retracted_at(ledger: Ledger, seq: Seq, at: Int) -> Seq? {
  if ledger.entries.row(seq)?.status is some(:retracted(by)) and by <= at { by } else { none }
}

// No retraction is undone or replaced, and none is added at a point that had already been reached.
pub spec fn keeps_retractions(before: Ledger, after: Ledger) -> Bool {
  every seq: Seq {
    retracted_at(after, seq, before.applied_through)
      == retracted_at(before, seq, before.applied_through)
  }
}

pub spec fn has_same_events(before: Ledger, after: Ledger) -> Bool {
  every seq: Seq {
    after.entries.row(seq)?.event == before.entries.row(seq)?.event
  }
}

// A match's revision is an applied event, and none of its counted plays came later.
spec fn has_sound_revisions(ledger: Ledger) -> Bool {
  every match_id: MatchId {
    revision_of(ledger, match_id) <= ledger.applied_through and every seq: Seq {
      if counted_play(ledger, match_id, seq) is not none { seq <= revision_of(ledger, match_id) }
    }
  }
}

pub spec fn revision_of(ledger: Ledger, match_id: MatchId) -> Int {
  ledger.revisions.row(match_id) else 0
}

// Each match either has a higher revision than before, or is just as it was.
pub spec fn revises_changes(before: Ledger, after: Ledger) -> Bool {
  every match_id: MatchId {
    revision_of(after, match_id) > revision_of(before, match_id)
      or is_unchanged(before, after, match_id)
  }
}

pub spec fn is_unchanged(before: Ledger, after: Ledger, match_id: MatchId) -> Bool {
  revision_of(after, match_id) == revision_of(before, match_id)
    and (every seq: Seq {
      counted_play(after, match_id, seq) == counted_play(before, match_id, seq)
    })
    and (every player: PlayerId {
      after.counts.row((match_id, player)) == before.counts.row((match_id, player))
    })
}

// A dashboard may only look after many changes.
pub proof fn revising_carries_over(first: Ledger, second: Ledger, third: Ledger) {
  require revises_changes(first, second), revises_changes(second, third)
  claim revises_changes(first, third)
}

pub spec fn has_held_event(ledger: Ledger) -> Bool {
  any seq: Seq { ledger.entries.row(seq)?.status is some(:held) }
}

// Whether the next event has yet to arrive.
pub spec fn lacks_next_event(ledger: Ledger) -> Bool {
  ledger.applied_through == max_seq or ledger.entries.row(ledger.applied_through + 1) is none
}

// The event with this number, if it's a play in this match that's applied and not retracted.
pub spec fn counted_play(ledger: Ledger, match_id: MatchId, seq: Seq) -> Play? {
  entry = ledger.entries.row(seq) else return none
  :play(play) = entry.event else return none
  if entry.status is :applied and play.match_id == match_id { play } else { none }
}

pub spec fn substitutes_off(play: Play, player: PlayerId) -> Bool {
  play.action is :substitution(change) and change.off == player
}

pub spec fn sends_off(play: Play, player: PlayerId) -> Bool {
  play.action is :foul(foul) and foul.sent_off and foul.player == player
}

pub spec fn takes_off(play: Play, player: PlayerId) -> Bool {
  substitutes_off(play, player) or sends_off(play, player)
}

pub spec fn brings_on(play: Play, player: PlayerId) -> Bool {
  play.action is :substitution(change) and change.on == player
}

// Whether `minute` is the latest of the match's counted plays, or 0 if it has none.
pub spec fn is_elapsed_time(ledger: Ledger, match_id: MatchId, minute: Int) -> Bool {
  (every seq: Seq {
    (counted_play(ledger, match_id, seq)?.minute else 0) <= minute
  }) and (minute == 0 or any seq: Seq { counted_play(ledger, match_id, seq)?.minute == minute })
}

// The minute at which this event takes the player off, if it's counted and does so.
pub spec fn off_at(ledger: Ledger, match_id: MatchId, player: PlayerId, seq: Seq) -> Minute? {
  play = counted_play(ledger, match_id, seq) else return none
  if takes_off(play, player) { play.minute } else { none }
}

// The minute at which this event brings the player on, if it's counted and does so.
pub spec fn on_at(ledger: Ledger, match_id: MatchId, player: PlayerId, seq: Seq) -> Minute? {
  play = counted_play(ledger, match_id, seq) else return none
  if brings_on(play, player) { play.minute } else { none }
}

// The minute at which this event names the player, if it's counted and does so.
pub spec fn named_at(ledger: Ledger, match_id: MatchId, player: PlayerId, seq: Seq) -> Minute? {
  play = counted_play(ledger, match_id, seq) else return none
  if names(play.action, player) { play.minute } else { none }
}

pub spec fn is_named_before(ledger: Ledger, match_id: MatchId, player: PlayerId, end: Int) -> Bool {
  any seq: Seq { (named_at(ledger, match_id, player, seq) else end) < end }
}

// A player's spell ends when they first go off, or else runs to the match's latest minute.
pub spec fn ends_spell(
  ledger: Ledger,
  match_id: MatchId,
  player: PlayerId,
  elapsed: Int,
  end: Int,
) -> Bool {
  end <= elapsed
    and (every seq: Seq { end <= (off_at(ledger, match_id, player, seq) else end) })
    and (end == elapsed or any seq: Seq { off_at(ledger, match_id, player, seq) == end })
}

// It starts when they first come on, or at kick-off if they haven't come on by its end. Coming on
// in the minute that they go off is a return, if they'd already taken part.
pub spec fn starts_spell(
  ledger: Ledger,
  match_id: MatchId,
  player: PlayerId,
  end: Int,
  start: Int,
) -> Bool {
  was_playing = is_named_before(ledger, match_id, player, end)
    and any seq: Seq { off_at(ledger, match_id, player, seq) == end }
  latest_start = if was_playing { end - 1 } else { end }
  came_on = start <= latest_start
    and (any seq: Seq { on_at(ledger, match_id, player, seq) == start })
    and (every seq: Seq { start <= (on_at(ledger, match_id, player, seq) else start) })
  started = start == 0 and every seq: Seq {
    if on_at(ledger, match_id, player, seq) is some(minute) { minute > latest_start }
  }

  came_on or started
}

pub spec fn is_time_played(
  ledger: Ledger,
  match_id: MatchId,
  player: PlayerId,
  elapsed: Int,
  minutes: Int,
) -> Bool {
  any end: Minute {
    ends_spell(ledger, match_id, player, elapsed, end)
      and starts_spell(ledger, match_id, player, end, start: end - minutes)
  }
}

// The event with this number, if it's a play in this match that counted at a point in the feed.
pub spec fn play_at(ledger: Ledger, match_id: MatchId, seq: Seq, at: Int) -> Play? {
  entry = ledger.entries.row(seq) else return none
  :play(play) = entry.event else return none
  is_counted = seq <= at and retracted_at(ledger, seq, at) is none
  if is_counted and play.match_id == match_id { play } else { none }
}

// However much later it's asked, the saved events say which plays counted at a point that has been
// reached. State.rules shows that every saved change meets the requirements.
pub proof fn past_is_kept(then: Ledger, now: Ledger, match_id: MatchId, seq: Seq) {
  require is_sound(then), keeps_history(then, now), keeps_retractions(then, now)
  claim play_at(now, match_id, seq, then.applied_through) == counted_play(then, match_id, seq)
  claim every at in 0..=then.applied_through {
    play_at(now, match_id, seq, at) == play_at(then, match_id, seq, at)
      and retracted_at(now, seq, at) == retracted_at(then, seq, at)
  }
}

pub proof fn keeping_carries_over(first: Ledger, second: Ledger, third: Ledger) {
  require keeps_history(first, second), keeps_retractions(first, second)
  require keeps_history(second, third), keeps_retractions(second, third)
  claim keeps_history(first, third) and keeps_retractions(first, third)
}
