// The waits that the provider asks for, by Retry-After.
import error
import semaphore
import tasks
import ./calls { Call, PerCall }

// Two tasks call /events, and a wait that's given to one is for both. They take turns, since a
// refusal whose body stalls is only seen seconds after its headers came.
pub locked port RangeTurn = semaphore.Semaphore

// It's only kept in memory, and all tasks and cores share it.
pub locked port Waits = WaitEnds { end_of, extend }

pub type WaitEnds { ends: PerCall<MonotonicTime?> }

pub fn WaitEnds.new() -> WaitEnds { WaitEnds { ends: PerCall { live: none, events: none } } }

pub fn WaitEnds.end_of(self, call: Call) -> MonotonicTime? { @ends.of(call) }

pub fn WaitEnds.extend(edit self, call: Call, until: MonotonicTime) {
  edit end = @ends.of(call)
  end = max(end else until, until)
}

pub fn note(call: Call, wait: Duration) {
  Log.line("the provider said to wait {wait}")
  Waits.extend(call, Clock.monotonic() + wait)
}

// Returns once this call may be made.
pub fn heed(call: Call) fails error.Error {
  while Waits.end_of(call) is some(time) and time > Clock.monotonic() {
    if tasks.sleep(time - Clock.monotonic()) is not :woke {
      fail error.other("stopped while waiting to call the provider")
    }
  }
}
