// What analysts' dashboards can ask for. No route changes anything.
import error
import format { Flat }
import json { Json }
import system
import time
import server/http { Anyone, Request, WithSlashes }
import server/updates
import server/verbs { Verbs }
import ./causes { Cause, causes_in }
import ./changes { MatchChange, change_in }
import ./event { MatchId, Seq }
import ./failure { Failure, current_failures }
import ./ledger { Gap, Ledger, Position, Span }
import ./past_sheet { sheet_at }
import ./sheet { Sheet, sheet_for }
import ./state { database }
import ./warning { Look }

pub fn add_routes(edit router: http.Router<()>) {
  router.read("GET /feed", show_feed)
  router.read("GET /matches", list_matches)
  router.read("GET /matches/:id*", show_match)
  router.stream("GET /matches/:id*/live", watch_match)
  router.read("GET /matches/:id*/events", list_events)
  router.read("GET /changes", list_changes)
}

data ShownFailure { call: Text, since: time.Timestamp, reason: Text }

fn ShownFailure.new(failure: Failure) -> ShownFailure {
  since = time.Timestamp.of(failure.since.round_down(1s))
  match failure.latest {
    :call(call, fault) => ShownFailure { call: call.name, since, reason: fault.reason() }
    :save(fault) => ShownFailure { call: "save", since, reason: fault.reason }
  }
}

data FeedStatus {
  applied_through: Int,
  held: Int,
  gap: Gap?,
  unreadable: List<Seq>,
  failures: List<ShownFailure>,
}

FeedStatus is Json { writes_null = true }

fn show_feed(_: Anyone, request: Request) -> FeedStatus {
  failures = current_failures().map(failure => ShownFailure(failure))
  database.read(request, state => FeedStatus {
    applied_through: state.ledger.applied_through,
    held: state.ledger.held_count(),
    gap: state.ledger.gap(),
    unreadable: state.ledger.unreadable(limit: 100),
    failures,
  })
}

const matches_per_page = 200

data Cursor is http.Query { from: Text = "" }
data Matches { matches: List<MatchId>, next: Text? }
Matches is Json { writes_null = true }

fn list_matches(_: Anyone, request: Request, cursor: Cursor) -> Matches {
  database.read(request, state => {
    page =
      state.ledger.revisions.all().page(cursor.from, matches_per_page, (id, _) => some(copy id))
    Matches { matches: page.items, next: page.next }
  })
}

// A point in the feed, as a caller writes it. It's text, since one that's too large for an Int is
// still a whole number.
type Point = Text
  where not it.is_empty() and it.bytes.all(byte => byte.is_digit()),
    "must be a whole number of 0 or more"

// What's answered about a point has to stand for good, so one that's still to come is refused.
fn reached(ledger: Ledger, point: Point) -> Position {
  claim if succeeds { result <= ledger.applied_through }

  if point.to_int() is some(number) and 0 <= number <= ledger.applied_through { return number }
  fail error.conflict("that point is past the last event that's been applied")
}

fn span_of(ledger: Ledger, since: Point?, at: Point?) -> Span {
  claim if succeeds { result.at <= ledger.applied_through }

  first = if since is some(point) { reached(ledger, point) } else { 0 }
  last = if at is some(point) { reached(ledger, point) } else { ledger.applied_through }
  if first > last { fail error.bad_request("since can't be after at") }
  Span { since: first, at: last }
}

// A match is only found once one of its events has been applied.
fn match_by(ledger: Ledger, id: WithSlashes, at: Position) -> MatchId {
  match_id = error.found(MatchId.of(id.text))
  if ledger.revision_at(match_id, at) == 0 { fail error.not_found() }
  match_id
}

data SheetQuery { at: Point? }
SheetQuery is http.Query { null_is_none = false }

// An earlier sheet has no `stale`, since what's answered about a point has to stand for good.
data ShownSheet is Json { sheet: Flat<Sheet>, stale: Bool? = none }

fn show_match(_: Anyone, request: Request, id: WithSlashes, query: SheetQuery) -> ShownSheet {
  look = Look.begin()
  shown = database.read(request, state => {
    if query.at is some(point) {
      at = reached(state.ledger, point)
      return ShownSheet { sheet: Flat(sheet_at(state.ledger, match_by(state.ledger, id, at), at)) }
    }

    match_id = match_by(state.ledger, id, state.ledger.applied_through)
    ShownSheet {
      sheet: Flat(sheet_for(state.ledger, match_id)),
      stale: look.is_stale(state.ledger),
    }
  })

  if shown.stale is some(is_stale) { _ = look.end(is_stale) }
  shown
}

// Tells a dashboard to read the sheet, at once and again at each new revision or flip of the
// warning, so one that reconnects misses nothing. It may be opened before the match's first event.
fn watch_match(_: Anyone, edit out: http.Stream, request: Request, id: WithSlashes) {
  match_id = error.found(MatchId.of(id.text))
  updates.notify_on_change(request, "", edit out, () => {
    look = Look.begin()
    state = database.state()
    some((state.ledger.revision(match_id), look.end(look.is_stale(state.ledger))))
  })
}

const changes_per_page = 50

data ChangesQuery { since: Point?, at: Point?, from: Text = "" }
ChangesQuery is http.Query { null_is_none = false }

data Changes { since: Position, at: Position, matches: List<MatchChange>, next: Text? }
Changes is Json { writes_null = true }

fn list_changes(_: Anyone, request: Request, query: ChangesQuery) -> Changes {
  database.read(request, state => {
    span = span_of(state.ledger, query.since, query.at)
    matches = state.ledger.revisions.all()

    // A page has to end in the same place for good, so an estimate of its memory can't decide.
    page = matches.page(
      query.from,
      changes_per_page,
      (id, _) => change_in(state.ledger, id, span),
      max_bytes: system.no_limit,
    )
    Changes { since: span.since, at: span.at, matches: page.items, next: page.next }
  })
}

data EventsQuery { since: Point?, at: Point?, player: Text?, from: Text = "" }
EventsQuery is http.Query { null_is_none = false }

data Events { match_id: MatchId, since: Position, at: Position, events: List<Cause>, next: Text? }

Events is Json {
  match_id as "match"
  writes_null = true
}

fn list_events(_: Anyone, request: Request, id: WithSlashes, query: EventsQuery) -> Events {
  database.read(request, state => {
    span = span_of(state.ledger, query.since, query.at)
    match_id = match_by(state.ledger, id, span.at)
    page = causes_in(state.ledger, match_id, span, query.player, query.from)
    Events { match_id, since: span.since, at: span.at, events: page.items, next: page.next }
  })
}
