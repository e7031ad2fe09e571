// What analysts' dashboards can ask for. No route changes anything.
import error
import json { Json }
import time
import server/http { Anyone, Request, WithSlashes }
import server/updates
import server/verbs { Verbs }
import ./calls { Call, Calls }
import ./event { MatchId, Seq }
import ./ledger { Gap }
import ./sheet { Sheet, sheet_for }
import ./state { database }

pub fn add_routes(edit router: http.Router<()>) {
  router.read("GET /feed", show_feed)
  router.read("GET /matches", list_matches)
  router.read("GET /matches/:id*", show_match)
  router.stream("GET /matches/:id*/live", watch_match)
}

data Failure { call: Call, since: time.Timestamp, reason: Text }

data FeedStatus {
  applied_through: Int,
  held: Int,
  gap: Gap?,
  unreadable: List<Seq>,
  failures: List<Failure>,
}

FeedStatus is Json { writes_null = true }

fn show_feed(_: Anyone, request: Request) -> FeedStatus {
  failures = Call.all.filter_map(call => latest_failure(call))
  database.read(request, state => FeedStatus {
    applied_through: state.ledger.applied_through,
    held: state.ledger.held_count(),
    gap: state.ledger.gap(),
    unreadable: state.ledger.unreadable(limit: 100),
    failures,
  })
}

fn latest_failure(call: Call) -> Failure? {
  trouble = try Calls.health(call).trouble
  Failure {
    call,
    since: time.Timestamp.of(trouble.since.round_down(1s)),
    reason: trouble.fault.reason(),
  }
}

const matches_per_page = 200

data Cursor is http.Query { from: Text = "" }
data Matches { matches: List<MatchId>, next: Text? }
Matches is Json { writes_null = true }

fn list_matches(_: Anyone, request: Request, cursor: Cursor) -> Matches {
  database.read(request, state => {
    page =
      state.ledger.revisions.all().page(cursor.from, matches_per_page, (id, _) => some(copy id))
    Matches { matches: page.items, next: page.next }
  })
}

fn show_match(_: Anyone, request: Request, id: WithSlashes) -> Sheet {
  match_id = error.found(MatchId.of(id.text))
  database.read(request, state => {
    if not state.ledger.revisions.has(match_id) { fail error.not_found() }
    sheet_for(state.ledger, match_id)
  })
}

// Tells a dashboard to read the sheet, at once and again at each new revision, so one that
// reconnects misses nothing. It may be opened before the match's first event.
fn watch_match(_: Anyone, edit out: http.Stream, request: Request, id: WithSlashes) {
  match_id = error.found(MatchId.of(id.text))
  updates.notify_on_change(request, "", edit out, () => {
    some(database.state().ledger.revision(match_id))
  })
}
