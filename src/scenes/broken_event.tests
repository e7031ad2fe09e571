// Watches the real server while an event that's past a gap can't be read.
import sim
import server/scenarios { Peers, becomes_true, checkpoint, wait }
import ./fake_provider { FakeProvider, Flaw }
import ./scene {
  applied_through, catches_up, failing_calls, from_now, passes, sizes_asked, stat, with_server,
}

with scenarios, Peers = FakeProvider.new()

data Noise { calls: Int, log_lines: Int }

fn next_minute() -> Noise {
  since = checkpoint()
  wait(1m)
  Noise { calls: since.outgoing_calls("GET").size, log_lines: since.log_lines().size }
}

test "a broken event past a gap floods neither the provider nor the log, and slows no backlog" {
  with_server(() => {
    Peers.withhold(2)
    Peers.spoil(20, :stray_quote)
    Peers.publish(passes(40))
    wait(1m)
    noise = next_minute()
    expect noise.calls <= 130 and noise.log_lines <= 20 and applied_through() == 1

    Peers.stop_withholding()
    expect catches_up(19, 1m)

    mended_at = from_now(0s)
    Peers.mend()
    Peers.publish(passes(20_000))
    expect becomes_true(1m, () => applied_through() == 20_040 and failing_calls().is_empty())
    expect stat(0, "passes") == 20_040 and sizes_asked("live", after: mended_at).has(500)
  })
}

// In a minute: two polls a second, and the gap every 10 seconds.
const calls_for_a_gap = 126

type GapSize = Int where 1 <= it <= 20
type Distance = Int where 1 <= it <= 150

test "wherever a broken event is, and however it's broken, it brings no more calls than its gap" (
  gap_size: GapSize,
  distance: Distance,
  flaw: Flaw,
  is_dropped: Bool,
) {
  with_server(() => {
    sim.set_max_delay(0ms)
    broken = 1 + gap_size + distance
    for seq in 2..2 + gap_size { Peers.withhold(seq) }
    if is_dropped { Peers.drop_from_live([broken]) }
    Peers.spoil(broken, flaw)
    Peers.publish(passes(broken + 1))
    wait(60_250ms)
    noise = next_minute()
    expect noise.calls <= calls_for_a_gap and noise.log_lines <= 20

    // Once it's mended, pages are soon full again, though the gap is still open.
    Peers.mend()
    wait(1m)
    filled_at = from_now(0s)
    Peers.stop_withholding()
    expect catches_up(broken + 1, 25s)
    expect sizes_asked("live", after: filled_at).all(size => size == 500)
  })
}

test "an event with no number is logged, and again only now and then while it keeps coming" {
  with_server(() => {
    since = checkpoint()
    Peers.withhold(1)
    Peers.spoil(3, :no_number)
    Peers.publish(passes(3))
    wait(50s)
    expect since.log_lines().count(line => line.contains("have no sequence number")) == 2
  })
}
