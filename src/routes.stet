// What analysts' dashboards can ask for. No route changes anything.
import json { Json }
import server/http { Anyone, Request }
import server/verbs { Verbs }
import ./ledger { Gap }
import ./state { database }

pub fn add_routes(edit router: http.Router<()>) { router.read("GET /feed", show_feed) }

data FeedStatus { applied_through: Int, held: Int, gap: Gap? }
FeedStatus is Json { writes_null = true }

fn show_feed(_: Anyone, request: Request) -> FeedStatus {
  database.read(request, state => FeedStatus {
    applied_through: state.ledger.applied_through,
    held: state.ledger.held_count(),
    gap: state.ledger.gap(),
  })
}
