// The provider's two calls, and which of them are failing.
import ./failure { FailedTry, Failure }

pub type Call = live | events

// One value for each call. Unlike a Map, it never needs more memory, which may be full.
pub data PerCall<T> { live: T, events: T }

pub fn PerCall.of(self, call: Call) -> edit T {
  if call is :live { @live } else { @events }
}

// Why a try failed.
pub type Fault =
  | too_slow
  | too_large
  | no_room
  | cut_off
  | bad_page
  | status(u16)
  | no_connection
  | hung_up

// Anyone can read this, so it has none of the provider's words.
pub fn Fault.reason(self) -> Text {
  match self {
    :too_slow => "no response arrived in time"
    :too_large => "the response was too large"
    :no_room => "the response didn't fit in memory"
    :cut_off => "the response was cut off"
    :bad_page => "the response wasn't a page of events in JSON"
    :status(status) => "the provider answered with status {status}"
    :no_connection => "no connection could be made to the provider"
    :hung_up => "the connection ended with no response"
  }
}

// It's only kept in memory, and all tasks and cores share it.
pub locked port Calls = CallFailures { failures, note_success, note_failure }

pub type CallFailures { runs: PerCall<Failure?> }

pub fn CallFailures.new() -> CallFailures {
  CallFailures { runs: PerCall { live: none, events: none } }
}

pub fn CallFailures.failures(self) -> List<Failure> {
  claim result.is_empty() == (@runs.live is none and @runs.events is none)

  var failures = List<Failure>()
  if @runs.live is some(failure) { failures.push(failure) }
  if @runs.events is some(failure) { failures.push(failure) }
  failures
}

pub fn CallFailures.note_success(edit self, call: Call) {
  claim @runs.of(call) is none

  edit run = @runs.of(call)
  run = none
}

// Returns the call's run of failures, with this try in it.
pub fn CallFailures.note_failure(edit self, call: Call, fault: Fault, now: Moment) -> Failure {
  claim @runs.of(call) == result and result.latest == FailedTry.call(call, fault)
  claim result.since == ((old @runs).of(call)?.since else now)
  claim result.tries == ((old @runs).of(call)?.tries else 0) + 1

  edit run = @runs.of(call)
  failure = Failure.after(run, :call(call, fault), now)
  run = failure
  failure
}
