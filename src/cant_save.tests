// Watches the real server while its disk won't take the provider's events.
import server/scenarios { Peers, anonymous, becomes_true, consistently, set_disk_fault, wait }
import ./fake_provider { FakeProvider }
import ./scene { catches_up, failing_calls, failures, passes, stat, with_server }

with scenarios, Peers = FakeProvider.new()

fn is_stale() -> Bool { anonymous().get("/matches/derby").json_at("stale") == "true" }

fn says_it_cant_save() -> Bool { failing_calls().last() == "save" and is_stale() }

fn with_one_pass(scene: fn()) {
  with_server(() => {
    Peers.publish(passes(1))
    expect catches_up(1)
    scene()
  })
}

test "while the disk refuses events, the feed says so, sheets are stale and streams are told" {
  with_one_pass(() => {
    stream = anonymous().stream("/matches/derby/live")
    expect stream.next(1s).header("event") == "changed"
    first_sheet = anonymous().get("/matches/derby?at=1").body

    set_disk_fault(each(:full, :error))
    Peers.publish(passes(300))
    expect stream.next(10s).header("event") == "changed"
    expect failing_calls() == ["save"] and is_stale()
    expect anonymous().get("/matches/derby").int_at("revision") == 1 and stat(0, "passes") == 1
    expect anonymous().get("/matches/derby?at=1").body == first_sheet
    expect anonymous().get("/healthz").status() == 200

    since = failures("since")
    wait(30s)
    expect failures("since") == since

    set_disk_fault(:ok)
    expect catches_up(301, 1m) and stat(0, "passes") == 301
    expect failing_calls().is_empty() and not is_stale()
  })
}

test "dropped events that can't be saved show until they are, though the live feed's pages are empty" {
  with_one_pass(() => {
    set_disk_fault(each(:full, :error))
    Peers.drop_from_live(List.filled_by(300, i => i + 2))
    Peers.publish(passes(300))
    expect becomes_true(30s, () => not Peers.ranges_asked.is_empty())
    expect becomes_true(10s, says_it_cant_save)
    expect consistently(70s, says_it_cant_save)

    set_disk_fault(:ok)
    expect becomes_true(1m, () => not says_it_cant_save())
    expect stat(0, "passes") == 301 and failing_calls().is_empty() and not is_stale()
  })
}
