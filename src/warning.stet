// The warning on a sheet that its numbers may be behind.
import ./event { Seq }
import ./failure { current_failures }
import ./ledger { Ledger }
import ./soundness { lacks_next_event }

// How many times the warning has been seen to turn on or off, so it's odd while the warning is on.
// Streams watch this and not the warning itself, which may come and go between two of their checks,
// after a dashboard has read it. It's only kept in memory, as a restart ends every stream.
pub locked port Flips = FlipCount { count, raise_to }

pub type FlipCount { flips: Int = 0 }

pub fn FlipCount.new() -> FlipCount { FlipCount {} }

pub fn FlipCount.count(self) -> Int { @flips }

pub fn FlipCount.raise_to(edit self, flips: Int) { @flips = max(@flips, flips) }

// One look at whether the warning is on. It takes several steps, since a read of the store can't
// call a port.
pub type Look { flips: Int, is_failing: Bool }

// Call this before reading the store. The count comes first, so that all that the look sees is
// newer than it. Then looks that overlap count one flip once, in whatever order they end.
pub fn Look.begin() -> Look {
  flips = Flips.count()
  Look { flips, is_failing: not current_failures().is_empty() }
}

pub fn Look.is_stale(self, ledger: Ledger) -> Bool {
  // Numbers that are held up are never shown as current, and nothing else raises a false alarm.
  claim result == (@is_failing or is_held_up(ledger))

  @is_failing or ledger.gap() is not none
}

// The next event is missing, though a later one has arrived.
spec fn is_held_up(ledger: Ledger) -> Bool {
  lacks_next_event(ledger) and any seq: Seq {
    seq > ledger.applied_through and ledger.entries.row(seq) is not none
  }
}

// Call this before showing anyone what was seen. Returns the count that goes with it.
pub fn Look.end(self, is_stale: Bool) -> Int {
  if is_stale == (@flips % 2 == 1) { return @flips }
  Flips.raise_to(@flips + 1)
  @flips + 1
}
