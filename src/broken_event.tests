// Watches the real server while an event that's past a gap can't be read.
import sim
import server/scenarios { Peers, becomes_true, checkpoint, wait }
import ./fake_provider { FakeProvider }
import ./scene {
  applied_through, catches_up, failing_calls, from_now, passes, sizes_asked, stat, with_server,
}

with scenarios, Peers = FakeProvider.new()

data Noise { calls: Int, log_lines: Int }

fn next_minute() -> Noise {
  since = checkpoint()
  wait(1m)
  Noise { calls: since.outgoing_calls("GET").size, log_lines: since.log_lines().size }
}

test "a broken event past a gap floods neither the provider nor the log, and slows no backlog" {
  with_server(() => {
    Peers.withhold(2)
    Peers.spoil(20, :stray_quote)
    Peers.publish(passes(40))
    wait(1m)
    noise = next_minute()
    expect noise.calls <= 130 and noise.log_lines <= 20 and applied_through() == 1

    Peers.stop_withholding()
    expect catches_up(19, 1m)

    mended_at = from_now(0s)
    Peers.mend()
    Peers.publish(passes(20_000))
    expect becomes_true(1m, () => applied_through() == 20_040 and failing_calls().is_empty())
    expect stat(0, "passes") == 20_040 and sizes_asked("live", after: mended_at).has(500)
  })
}
