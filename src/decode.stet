// Turns a page of the provider's JSON into events.
import error
import json { Json, RawJson }
import tasks
import ./counts { any_player }
import ./event {
  Action, Event, Foul, Goal, Marker, MatchId, Minute, Play, PlayerId, Seq, Substitution, TypeName,
}

pub data Delivery {
  events: Map<Seq, Event>,
  faults: Map<Seq, LogLine>,  // what's wrong with each event that's unreadable
  skipped: LogLine?,          // what's wrong with the first that has no usable number
}

// Each event is decoded apart from the others, so that a bad one doesn't spoil its page. The list
// has to be there, but Go writes an empty one as null.
data Page is Json { events: List<RawJson>?? }

data Numbered is Json { seq: Seq }
data Typed { kind: Text }
Typed is Json { kind as "type" }
data Retraction is Json { retracts: Seq }
data Setting { match_id: MatchId, minute: Minute }
Setting is Json { match_id as "match" }
data FoulFields is Json { player: PlayerId, sent_off: Bool? }
data GoalFields is Json { scorer: PlayerId, assist: IdOrEmpty? }
data SubstitutionFields is Json { off: PlayerId, on: IdOrEmpty? }

// An empty one means nobody, as null does.
type IdOrEmpty = Text where it.is_empty() or PlayerId.of(it) is not none, "is too long"

// If a page has a number twice, the first is kept.
pub fn parse_page(body: [u8]) -> Delivery fails error.Error {
  // If one bad byte or NaN spoiled its page, the feed would never get past it.
  text = json.make_strict(body.utf8_lossy(), :null)
  page = json.decode<Page>(text) catch e { fail error.other("the provider's page is bad: {e}") }
  listed = page.events else fail error.other("the provider's page has no list of events")
  var events = Map<Seq, Event>(), faults = Map<Seq, LogLine>(), skipped: LogLine? = none
  for raw in listed else [] {
    // A provider that ignores the limit can send a page that's long enough to hold up requests.
    if not tasks.yield_now() {
      fail error.other("stopped while reading the provider's page")
    }

    // If this was meant to have a number, that shows up as a gap, and is asked for again.
    Numbered { seq } = raw.decode<Numbered>() catch e {
      if skipped is none { skipped = "{e}" }
      continue
    }

    if events.has(seq) { continue }
    events[seq] = parse_event(seq, raw) catch e {
      faults[seq] = "{e}"
      Event.unreadable
    }
  }

  Delivery { events, faults, skipped }
}

fn parse_event(seq: Seq, raw: RawJson) -> Event {
  Typed { kind } = raw.decode<Typed>()
  if kind == "retraction" {
    Retraction { retracts } = raw.decode<Retraction>()
    if retracts >= seq {
      fail error.other("it retracts {retracts}, which isn't earlier")
    }

    return :retraction(retracts)
  }

  Setting { match_id, minute } = raw.decode<Setting>()
  action = parse_action(kind, raw)
  if is_garbled(match_id) or any_player(action, id => is_garbled(id)) {
    fail error.other("it has an id that isn't valid Unicode")
  }

  if not fits_in_path(match_id) {
    fail error.other("its match's id has a control character, or a . or .. segment")
  }

  :play(Play { match_id, minute, action })
}

fn parse_action(kind: Str, raw: RawJson) -> Action {
  match kind {
    "pass" | "shot" | "lineup" => raw.decode<Action>()
    "goal" => {
      GoalFields { scorer, assist } = raw.decode<GoalFields>()
      :goal(Goal { scorer, assist: PlayerId.of(assist else "") })
    }
    "substitution" => {
      SubstitutionFields { off, on } = raw.decode<SubstitutionFields>()
      :substitution(Substitution { off, on: PlayerId.of(on else "") })
    }
    "foul" => {
      FoulFields { player, sent_off } = raw.decode<FoulFields>()
      :foul(Foul { player, sent_off: sent_off else false })
    }
    else => {
      if TypeName.of(kind) is some(name) and not is_garbled(name) {
        :marker(Marker { name })
      } else {
        :other
      }
    }
  }
}

// Whatever isn't Unicode is read as this one character, so two such ids could be taken for one.
fn is_garbled(id: Str) -> Bool { id.contains("\u{fffd}") }

// To the routes, each of these ends a segment of a path.
const segment_ends = ascii_set(`/\;`)

// Whether the routes would take a request for this match. MatchId doesn't require that, since
// events that were saved earlier may have any id.
fn fits_in_path(id: Str) -> Bool {
  not id.has_controls() and not id.split_in(segment_ends).any(it => it is "." | "..")
}
