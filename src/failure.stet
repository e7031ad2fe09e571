// What's failing now. `GET /feed` lists it, and it makes every sheet stale.
import ./calls { Call, Calls, Fault }
import ./unsaved { SaveFault, Unsaved }

// What was tried, and why it failed. It has no text, so that it can be noted while memory is full.
pub type FailedTry = call(Call, Fault) | save(SaveFault)

// An unbroken run of failed tries, at one of the provider's calls or at saving.
pub data Failure { since: Moment, tries: Int, latest: FailedTry }

// Returns the run once a try has failed. `earlier` is none if that try begins it.
pub fn Failure.after(earlier: Failure?, latest: FailedTry, now: Moment) -> Failure {
  Failure { since: earlier?.since else now, tries: (earlier?.tries else 0) + 1, latest }
}

// The feed's status and the warning on a sheet both go by this list, so that they agree.
pub fn current_failures() -> List<Failure> {
  var failures = Calls.failures()
  if Unsaved.failure() is some(failure) { failures.push(failure) }
  failures
}
