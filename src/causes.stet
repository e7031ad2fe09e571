// The events that are behind a match's changes.
import json { Json }
import server/store
import ./counts { any_player }
import ./event { MatchId, Minute, Play, PlayerId, Seq }
import ./ledger { Entry, Ledger, Span }

// A field is left out if the event's type doesn't have it, and is null if the provider gave none.
pub data Cause {
  seq: Seq,
  kind: Text,
  minute: Minute,
  player: PlayerId?? = none,
  sent_off: Bool?? = none,
  scorer: PlayerId?? = none,
  assist: PlayerId?? = none,
  off: PlayerId?? = none,
  on: PlayerId?? = none,
  retracted_by: Seq?,
}

pub Cause is Json {
  kind as "type"
  writes_null = true
}

const causes_per_page = 500

// Returns a page of the match's plays that were applied or retracted in the span, in order.
pub fn causes_in(
  ledger: Ledger,
  match_id: MatchId,
  span: Span,
  player: Text?,
  from: Str,
) -> store.Page<Cause> {
  plays = ledger.entries.all_with_key(it => it.plays, match_id).through(span.at)
  plays.page(from, causes_per_page, (seq, entry) => as_cause(seq, entry, span, player))
}

// Returns none unless the play was applied or retracted in the span, and names any given player.
fn as_cause(seq: Seq, entry: Entry, span: Span, player: Text?) -> Cause? {
  retracted_by = entry.retracted_by(span.at)
  if (retracted_by else seq) <= span.since { return none }
  play = entry.indexed_play()
  if player is some(id) and not any_player(play.action, named => named == id) { return none }
  describe(seq, play, retracted_by)
}

fn describe(seq: Seq, play: Play, retracted_by: Seq?) -> Cause {
  base = Cause { seq, kind: "other", minute: play.minute, retracted_by }
  match play.action {
    :pass(solo) => Cause { ..base, kind: "pass", player: solo.player }
    :shot(solo) => Cause { ..base, kind: "shot", player: solo.player }
    :lineup(solo) => Cause { ..base, kind: "lineup", player: solo.player }
    :goal(goal) => Cause { ..base, kind: "goal", scorer: goal.scorer, assist: some(goal.assist) }
    :foul(foul) => Cause { ..base, kind: "foul", player: foul.player, sent_off: foul.sent_off }
    :substitution(change) => Cause {
      ..base,
      kind: "substitution",
      off: change.off,
      on: some(change.on),
    }
    :marker(marker) => Cause { ..base, kind: marker.name }
    :other => base
  }
}
