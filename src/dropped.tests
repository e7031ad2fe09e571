// Watches the real server find events that the live feed dropped from its end.
import server/scenarios { Peers, becomes_true, wait }
import ./fake_provider { FakeProvider }
import ./scene { catches_up, from_now, passes, sizes_asked, stat, with_server }

with scenarios, Peers = FakeProvider.new()

fn publish_and_drop(count: Int, from: Int) {
  Peers.drop_from_live(List.filled_by(count, i => from + i))
  Peers.publish(passes(count))
}

test "three matches that the live feed dropped are counted at the first check, which then rests" {
  with_server(() => {
    settled_at = from_now(45s)
    Peers.publish(passes(10))
    publish_and_drop(5_390, from: 11)
    expect catches_up(5_400, 40s) and stat(0, "passes") == 5_400

    wait(settled_at + 1m - from_now(0s))
    expect sizes_asked("events", after: settled_at).size == 2
  })
}
