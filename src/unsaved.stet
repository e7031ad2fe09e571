// The events that the provider has sent, and that the store hasn't taken in.
import error
import tasks
import ./event { Seq }
import ./failure { Failure }
import ./ledger { Ledger }
import ./state { database }

// Anyone can read a reason, so it isn't taken from the error, which may name a file.
pub table SaveFault | reason: Str {
  memory_full       | "memory is full"
  disk_full         | "the disk is full"
  too_slow          | "saving is taking too long"
  other             | "events couldn't be saved"
}

// It's only kept in memory, and all tasks and cores share it.
pub locked port Unsaved = UnsavedEvents { failure, note_failure, forget_saved }

pub type UnsavedEvents { seqs: Set<Seq> = Set(), run: Failure? = none }
  claim @seqs.is_empty() or @run is not none

pub fn UnsavedEvents.new() -> UnsavedEvents { UnsavedEvents {} }

pub fn UnsavedEvents.failure(self) -> Failure? { @run }

pub fn UnsavedEvents.note_failure(edit self, seqs: [Seq], fault: SaveFault, now: Moment) {
  claim every seq: Seq { @seqs.has(seq) == ((old @seqs).has(seq) or seqs.has(seq)) }
  claim if old @run is some(failure) { @run?.since == failure.since }

  if seqs.is_empty() { return }
  @seqs.extend(seqs)
  @run = Failure.after(@run, :save(fault), now)
}

// This goes by the ledger, since a save that failed may have been made, by this task or another.
pub fn UnsavedEvents.forget_saved(edit self, ledger: Ledger, is_caught_up: Bool) {
  claim every seq: Seq {
    @seqs.has(seq) == ((old @seqs).has(seq) and ledger.is_unsaved_or_due(seq))
  }

  claim @run is none or @run == old @run
  claim if @seqs.is_empty() and is_caught_up { @run is none }

  @seqs.retain(seq => ledger.is_unsaved_or_due(seq))

  // Memory that's full still lets a page in now and then, so one page doesn't show that there's
  // room.
  was_memory_full = @run?.latest is some(:save(:memory_full))
  if @seqs.is_empty() and (is_caught_up or not was_memory_full) { @run = none }
}

// A disk that has hung gives no error.
const time_to_save = 5s

// Makes a change that takes in some of these events. If it doesn't, they're all noted as unsaved.
pub fn while_saving(seqs: [Seq], change: concurrent fn() fails error.Error) fails error.Error {
  tasks.cancel_when(
    // When memory is full, work may be stopped outright, which skips any `catch` inside it.
    () => tasks.isolated(count_frozen: false, change) catch e {
      match e {
        error.Error(refusal) => {
          note(seqs, fault_of(refusal.cause))
          fail refusal
        }
        tasks.StopReport(stop) => {
          note(seqs, if stop.reason is :memory { :memory_full } else { :other })
          fail error.other("saving was stopped: {stop}")
        }
      }
    },
    () => while tasks.sleep(time_to_save) is :woke { note(seqs, :too_slow) },
  )
}

fn note(seqs: [Seq], fault: SaveFault) {
  Unsaved.note_failure(database.state().ledger.unsaved_or_due(seqs), fault, Clock.now())
}

fn fault_of(cause: error.Cause) -> SaveFault {
  match cause {
    :no_memory => :memory_full
    :full => :disk_full
    else => :other
  }
}
