// Returns the pause after each try, if tries take no time.
fn pauses<P: Pace>(take pace: P, outcomes: [Outcome]) -> List<Duration> {
  var now = Clock.monotonic(), taken = List<Duration>()
  for outcome in outcomes {
    pause = pace.pause_after(outcome, now)
    taken.push(pause)
    now += pause
  }

  taken
}

fn failing(tries: Int) -> List<Outcome> { List.filled(tries, Outcome.failed(0s)) }

test "polling slows down while it fails, and starts afresh once it doesn't" {
  expect pauses(Polling {}, failing(7)) == [500ms, 1s, 2s, 4s, 8s, 10s, 10s]
  expect pauses(Polling {}, failing(2) + [:no_progress, :failed(0s), :progress])
    == [500ms, 1s, 500ms, 500ms, 0s]
}

test "the check for dropped events rests unless it has found some" {
  expect pauses(EndCheck.resting, [:no_progress, :put_off, :failed(5s)]) == [30s, 30s, 30s]
  expect pauses(EndCheck.resting, [:progress, :put_off, :no_progress, :put_off])
    == [0s, 500ms, 30s, 30s]
}

test "a check that fails while it's catching up is soon made again, counting any wait" {
  found: List<Outcome> = [:progress]
  expect pauses(EndCheck.resting, found + failing(8))
    == [0s, 500ms, 500ms, 1s, 2s, 4s, 8s, 16s, 30s]
  expect pauses(EndCheck.resting, found + [:failed(2s)]) == [0s, 0s]
}
