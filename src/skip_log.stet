// Logs events that have no usable number, though not each time that the same page is asked for.
import ./calls { Call, PerCall }

const time_between_lines = 30s

// It's only kept in memory, and all tasks and cores share it.
pub locked port SkipLog = LoggedPages { note }

// Where the page started, and when it was logged.
data Logged { from: Int, at: Moment }

pub type LoggedPages { latest: PerCall<Logged?> }

pub fn LoggedPages.new() -> LoggedPages {
  LoggedPages { latest: PerCall { live: none, events: none } }
}

// Returns whether to log this page.
pub fn LoggedPages.note(edit self, call: Call, from: Int, now: Moment) -> Bool {
  edit latest = @latest.of(call)
  if latest is some(last) and last.from == from and now - last.at < time_between_lines {
    return false
  }

  latest = Logged { from, at: now }
  true
}

pub fn log_skipped(call: Call, from: Int, reason: LogLine) {
  if SkipLog.note(call, from, Clock.now()) {
    Log.line("skipping a page's events that have no sequence number: {reason}")
  }
}
