// How long each of the tasks in src/ingest.stet pauses between its tries.
import backoff

const poll_interval = 500ms
pub const end_check_interval = 30s
pub const longest_retry_delay = 10s

// How one try ended.
pub type Outcome =
  | progress  // It brought events in, so there may be more.
  | no_progress
  | put_off           // It wasn't made, since another task is asking for the same events.
  | failed(Duration)  // It has already waited this long, as the provider asked.

pub trait Pace {
  pause_after(edit self, outcome: Outcome, now: MonotonicTime) -> Duration
}

// Twice a second, with no pause while there's progress, and longer ones while tries fail.
pub data Polling { failures: Int = 0 }

pub Polling is Pace {
  fn pause_after(edit self, outcome: Outcome, _now: MonotonicTime) -> Duration {
    @failures = if outcome is :failed(_) { @failures + 1 } else { 0 }
    match outcome {
      :progress => 0s
      :no_progress | :put_off => poll_interval
      :failed(_) => backoff.delay_after(@failures, poll_interval, longest_retry_delay)
    }
  }
}

// The check for dropped events rests until it finds some. It then catches up, until a page has
// nothing new.
pub type EndCheck = resting | catching_up(last_found_at: MonotonicTime)

pub EndCheck is Pace {
  fn pause_after(edit self, outcome: Outcome, now: MonotonicTime) -> Duration {
    if outcome is :progress { self = :catching_up(now) }
    if outcome is :no_progress { self = :resting }
    match (self, outcome) {
      (_, :progress) => 0s
      (_, :no_progress) | (:resting, _) => end_check_interval
      (:catching_up(_), :put_off) => poll_interval

      // These pauses double, and are back to the usual length within an outage's first minute.
      (:catching_up(last_found_at), :failed(waited)) => {
        max((now - last_found_at).clamp(poll_interval, end_check_interval) - waited, 0s)
      }
    }
  }
}
