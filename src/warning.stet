// The warning on a sheet that its numbers may be behind.
import ./calls { Calls }
import ./ledger { Ledger }

// One look at whether the warning is on. It has two steps, since a read of the store can't call a
// port.
pub type Look { is_failing: Bool }

pub fn Look.begin() -> Look { Look { is_failing: Calls.any_is_failing() } }

pub fn Look.is_stale(self, ledger: Ledger) -> Bool { @is_failing or ledger.gap() is not none }
