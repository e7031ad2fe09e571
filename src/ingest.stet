// Brings the provider's events into the ledger.
import backoff
import error
import settings
import tasks
import web
import server/http
import server/jobs { Queue }
import server/rules
import server/saved_state { Tx }
import ./catch_up { CatchUp }
import ./decode { Delivery }
import ./event { Seq, max_seq }
import ./provider { Provider }
import ./state { State, database }
import ./unsaved { Unsaved, while_saving }

const poll_interval = 500ms
const end_check_interval = 30s
const longest_retry_delay = 10s

// The most events that one change saves or applies, since other changes wait for it.
const batch_size = 500

pub fn add_tasks(edit router: http.Router<()>) {
  options = jobs.Options {
    waits: [1s, 2s, 5s, longest_retry_delay],
    give_up: :not_ever,
    try_timeout: forever,  // A try includes any wait that the provider asks for.
  }

  router.background(() => keep_trying("follow the live feed", poll))
  router.background(() => keep_trying("count held events", apply_held_events))
  router.background(() => keep_checking_the_end())
  router.background(
    () => CatchUp {}.run(database, :exact, _ => fill_gap(), keep_catching_up, options)
  )
}

// Repeats a step until the server stops, with no pause while it returns true.
fn keep_trying(purpose: Literal, step: fn() -> Bool fails error.Error) {
  var failures = 0
  loop {
    pause = {
      has_advanced = step()
      failures = 0
      if has_advanced { 0s } else { poll_interval }
    } catch e {
      if tasks.is_canceled() { return }
      Log.line("couldn't {purpose}: {e}")
      failures += 1
      backoff.delay_after(failures, poll_interval, longest_retry_delay)
    }

    if tasks.sleep(pause) is not :woke { return }
  }
}

// Reads one page, and returns whether more events have been applied since it asked.
fn poll() -> Bool fails error.Error {
  // This asks from the last event applied and not the highest seen, so that one event with a wildly
  // wrong number can't hide all that follow it.
  position = database.state().ledger.applied_through
  _ = save(settings.Given<Provider>.get().live(position))
  database.state().ledger.applied_through > position
}

// Applies a batch, and returns whether there was one. This has a task of its own, since each of the
// others may be waiting for the provider.
fn apply_held_events() -> Bool fails error.Error {
  claim never uses web.Http

  ready = database.state().ledger.next_ready()
  if ready is some(seq) {
    while_saving([seq], () => {
      database.change(rules.no_caller(), (state, _) => state.ledger.apply_ready(batch_size))
    })
  }

  Unsaved.forget_saved(database.state().ledger, is_caught_up: false)
  ready is not none
}

// If the live feed drops its latest events, no gap shows until another comes, perhaps days later.
fn keep_checking_the_end() {
  var pause = end_check_interval
  var found_at: MonotonicTime? = none  // It's set while the latest page that was read had news.
  while tasks.sleep(pause) is :woke {
    // While events are held, the catch-up job is asking for the next one.
    if database.state().ledger.holds_events() {
      pause = if found_at is none { end_check_interval } else { poll_interval }
      continue
    }

    pause = {
      found_at = if ask_for_later_events() { Clock.monotonic() } else { none }
      if found_at is none { end_check_interval } else { 0s }
    } catch e {
      if tasks.is_canceled() { return }
      Log.line("couldn't check for events that the live feed dropped: {e}")
      pause_after_failure(found_at, waited: e.wait())
    }
  }
}

// More events may follow those that were found, so a check that then fails is soon made again. Its
// pauses double, and are back to the usual length within an outage's first minute.
fn pause_after_failure(found_at: MonotonicTime?, waited: Duration) -> Duration {
  time = found_at else return end_check_interval
  max((Clock.monotonic() - time).clamp(poll_interval, end_check_interval) - waited, 0s)
}

// Returns whether it found any. Even a short page may not be all that the provider has.
fn ask_for_later_events() -> Bool fails error.Error {
  next = Seq.of(database.state().ledger.applied_through + 1) else return false
  save(settings.Given<Provider>.get().range(next, max_seq))
}

// Fails, and so is tried again later, unless the first missing event arrives.
fn fill_gap() fails error.Error {
  gap = database.state().ledger.gap() else return
  delivery = settings.Given<Provider>.get().range(gap.from, gap.to)
  _ = save(delivery)
  if not delivery.events.has(gap.from) {
    fail error.other("the provider didn't send event {gap.from}")
  }
}

// This runs in the change that removes the job. If events are still held, the store adds another.
fn keep_catching_up(edit state: State, edit _tx: Tx, _job: Text, _outcome: ()) {
  state.ledger.apply_ready(batch_size)
}

// Returns whether the page had news. It's safe to save the same events again, or from several tasks
// at once.
fn save(delivery: Delivery) -> Bool {
  to_take_in = database.state().ledger.unsaved_or_due(delivery.events.keys())
  for batch in to_take_in.chunks(batch_size) {
    while_saving(to_take_in, () => save_batch(delivery, batch))
  }

  Unsaved.forget_saved(database.state().ledger, is_caught_up: to_take_in.is_empty())
  not to_take_in.is_empty()
}

fn save_batch(delivery: Delivery, seqs: [Seq]) {
  database.change(rules.no_caller(), (state, tx) => {
    for seq in seqs {
      // Two tasks may bring an event at once, and only its first arrival is logged.
      if delivery.faults.get(seq) is some(fault) and not state.ledger.entries.has(seq) {
        tx.log_after_commit("event {seq} can't be read: {fault}")
      }

      state.ledger.receive(seq, delivery.events[seq])
    }

    state.ledger.apply_ready(batch_size)
  })
}
