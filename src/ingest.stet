// Brings the provider's events into the ledger.
//
// An event is saved as held, and is applied in its turn. `apply_held_events` is what makes sure of
// that. `save_batch` and `keep_catching_up` also apply a batch, each to avoid needless work.
import error
import settings
import tasks
import web
import server/http
import server/jobs { Queue }
import server/rules
import server/saved_state { Tx }
import ./catch_up { CatchUp }
import ./decode { Delivery }
import ./event { Seq, max_seq }
import ./pace { EndCheck, Outcome, Pace, Polling, end_check_interval, longest_retry_delay }
import ./provider { Provider }
import ./state { State, database }
import ./unsaved { Unsaved, while_saving }

// The most events that one change saves or applies, since other changes wait for it.
const batch_size = 500

pub fn add_tasks(edit router: http.Router<()>) {
  options = jobs.Options {
    waits: [1s, 2s, 5s, longest_retry_delay],
    give_up: :not_ever,
    try_timeout: forever,  // A try includes any wait that the provider asks for.
  }

  router.background(() => keep_trying("follow the live feed", Polling {}, poll))
  router.background(() => keep_trying("count held events", Polling {}, apply_held_events))
  router.background(() => {
    if tasks.sleep(end_check_interval) is not :woke { return }
    keep_trying("check for events that the live feed dropped", EndCheck.resting, check_the_end)
  })

  router.background(
    () => CatchUp {}.run(database, :exact, _ => fill_gap(), keep_catching_up, options)
  )
}

// Repeats a step until the server stops.
fn keep_trying<P: Pace>(purpose: Literal, take pace: P, step: fn() -> Outcome fails error.Error) {
  loop {
    outcome = step() catch e {
      if tasks.is_canceled() { return }
      Log.line("couldn't {purpose}: {e}")
      Outcome.failed(e.wait())
    }

    if tasks.sleep(pace.pause_after(outcome, Clock.monotonic())) is not :woke { return }
  }
}

// Reads one page. Events that are only held aren't progress, since the same page would come again.
fn poll() -> Outcome fails error.Error {
  // This asks from the last event applied and not the highest seen, so that one event with a wildly
  // wrong number can't hide all that follow it.
  position = database.state().ledger.applied_through
  _ = save(settings.Given<Provider>.get().live(position))
  if database.state().ledger.applied_through > position { :progress } else { :no_progress }
}

// This has a task of its own, since each of the others may be waiting for the provider.
fn apply_held_events() -> Outcome fails error.Error {
  claim never uses web.Http

  ready = database.state().ledger.next_ready()
  if ready is some(seq) {
    while_saving([seq], () => {
      database.change(rules.no_caller(), (state, _) => state.ledger.apply_ready(batch_size))
    })
  }

  Unsaved.forget_saved(database.state().ledger, is_caught_up: false)
  if ready is none { :no_progress } else { :progress }
}

// If the live feed drops its latest events, no gap shows until another comes, perhaps days later.
fn check_the_end() -> Outcome fails error.Error {
  // While events are held, the catch-up job is asking for the next one.
  if database.state().ledger.holds_events() { return :put_off }

  // Even a short page may not be all that the provider has.
  next = Seq.of(database.state().ledger.applied_through + 1) else return :no_progress
  taken_in = save(settings.Given<Provider>.get().range(next, max_seq))
  if taken_in > 0 { :progress } else { :no_progress }
}

// Fails, and so is tried again later, unless the first missing event arrives.
fn fill_gap() fails error.Error {
  gap = database.state().ledger.gap() else return
  delivery = settings.Given<Provider>.get().range(gap.from, gap.to)
  _ = save(delivery)
  if not delivery.events.has(gap.from) {
    fail error.other("the provider didn't send event {gap.from}")
  }
}

// This runs in the change that removes the job. If events are still held, the store adds another,
// which starts at once. So if this applied none, a backlog that's longer than a batch would have
// the job saved and removed again and again, until `apply_held_events` next woke.
fn keep_catching_up(edit state: State, edit _tx: Tx, _job: Text, _outcome: ()) {
  state.ledger.apply_ready(batch_size)
}

// Returns how many of the page's events were unsaved or due. It's safe to save the same events
// again, or from several tasks at once.
fn save(delivery: Delivery) -> Size {
  to_take_in = database.state().ledger.unsaved_or_due(delivery.events.keys())
  for batch in to_take_in.chunks(batch_size) {
    while_saving(to_take_in, () => save_batch(delivery, batch))
  }

  Unsaved.forget_saved(database.state().ledger, is_caught_up: to_take_in.is_empty())
  to_take_in.size
}

// Applying them in the same change means that events which come in order are never seen as held,
// and need no catch-up job.
fn save_batch(delivery: Delivery, seqs: [Seq]) {
  database.change(rules.no_caller(), (state, tx) => {
    for seq in seqs {
      // Two tasks may bring an event at once, and only its first arrival is logged.
      if delivery.faults.get(seq) is some(fault) and not state.ledger.entries.has(seq) {
        tx.log_after_commit("event {seq} can't be read: {fault}")
      }

      state.ledger.receive(seq, delivery.events[seq])
    }

    state.ledger.apply_ready(batch_size)
  })
}
