// What's failing now. `GET /feed` lists it, and it makes every sheet stale.
import ./calls { Calls }
import ./unsaved { Unsaved }

// An unbroken run of failed tries at `call`, which is `live`, `events` or `save`. Anyone can read
// `reason`, which is that of the latest try.
pub data Failure { call: Text, since: Moment, tries: Int, reason: Text }

// Returns the run once a try has failed. `earlier` is none if that try begins it.
pub fn Failure.after(earlier: Failure?, call: Str, reason: Str, now: Moment) -> Failure {
  Failure { call, since: earlier?.since else now, tries: (earlier?.tries else 0) + 1, reason }
}

// The feed's status and the warning on a sheet both go by this list, so that they agree.
pub fn current_failures() -> List<Failure> {
  var failures = Calls.failures()
  if Unsaved.failure() is some(failure) { failures.push(failure) }
  failures
}
