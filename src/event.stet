// What the provider's feed can say.
import json { Json }

// The upper limit is the largest integer that every JSON reader keeps exactly.
pub const max_seq = (1 << 53) - 1

// An event's place in the feed. All matches share one sequence.
pub type Seq = Int where 1 <= it <= max_seq

pub type MatchId = Text where 1 <= it.size <= 200
pub type PlayerId = Text where 1 <= it.size <= 200
pub type TypeName = Text where 1 <= it.size <= 200

// Whole minutes on the match's clock.
pub type Minute = Int where it >= 0

pub type Event =
  | play(Play)
  | retraction(Seq)  // of the earlier event with this number
  | unreadable       // It has a number, so it leaves no gap, but it can't be counted.

// Something that happened in a match.
pub data Play { match_id: MatchId, minute: Minute, action: Action }

pub type Action =
  | pass(Solo)
  | shot(Solo)
  | goal(Goal)
  | foul(Foul)
  | substitution(Substitution)
  | lineup(Solo)    // This names a starter, who might otherwise appear in no event.
  | marker(Marker)  // A corner or the final whistle, say. It only shows how far the match has run.
  | other           // A marker whose name is no use, or that was saved before names were kept.

pub Action is Json { tag = :member("type") }

pub data Solo { player: PlayerId }
pub data Goal { scorer: PlayerId, assist: PlayerId? = none }
pub data Foul { player: PlayerId, sent_off: Bool = false }
pub data Substitution { off: PlayerId, on: PlayerId? = none }
pub data Marker { name: TypeName }
