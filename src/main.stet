// Reads a provider's feed of football events, and serves each player's statistics.
// NOTES.md lists the rules that must always hold, and README.md says what checks each.

import client
import cores
import semaphore
import settings
import system
import server/auth
import server/config
import server/http
import server/saved_state
import ./calls { CallFailures, Calls }
import ./ingest
import ./page_size { PageSizes, Sizers }
import ./provider { Provider }
import ./retry_after { RangeTurn, WaitEnds, Waits }
import ./routes
import ./skip_log { LoggedPages, SkipLog }
import ./state { database }
import ./unsaved { Unsaved, UnsavedEvents }
import ./warning { FlipCount, Flips }

fn add_routes(edit router: http.Router<()>) {
  // There's no sign-in, so a route that wrote would be open to anyone.
  claim before http.Router.adds(_, route, _) { not route.writes }

  routes.add_routes(edit router)
  ingest.add_tasks(edit router)
  router.health("/healthz", () => true)
}

// README.md lists the settings.
fn main() {
  system.private_file_modes()  // so that this machine's other users can't read what it saves
  host = settings.host("HOST") else "127.0.0.1"
  port = settings.port("PORT") else 8080
  http_config = http.Config { max_body: 65_536 }

  // Check the settings first, since opening the data may upgrade it, and that can't be undone.
  http_config.validate(host)
  provider = Provider.from_settings()
  with saved_state.Store = database.open(),
      Calls = CallFailures.new(),
      PageSizes = Sizers.new(),
      Waits = WaitEnds.new(),
      RangeTurn = semaphore.Semaphore.new(1),
      SkipLog = LoggedPages.new(),
      Unsaved = UnsavedEvents.new(),
      Flips = FlipCount.new() {
    cores.each(config.core_count(port), _ => {
      with settings.Given = settings.give(provider), Http = client.new_pool() {
        http.serve(
          host,
          port,
          http_config,
          auth.no_sign_in,
          http.coded_errors,
          add_routes,
          store: database.upkeep(),
        )
      }
    })
  }
}
