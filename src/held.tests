// Watches the real server count events that it had held, with no more help from the provider.
import server/scenarios { Peers, anonymous, becomes_true }
import ./fake_provider { FakeProvider }
import ./scene { catches_up, failing_calls, from_now, passes, stat, with_server }

with scenarios, Peers = FakeProvider.new()

fn held() -> Int { anonymous().get("/feed").int_at("held") }

fn gap() -> Text { anonymous().get("/feed").json_at("gap") }

test "held events are counted once the live feed fills their gap, though /events has to wait" {
  with_server(() => {
    Peers.pause("events", 429, until: from_now(1h))
    Peers.send_each_once()
    Peers.drop_from_live([2, 1_500])
    Peers.publish(passes(1_800))
    expect becomes_true(5s, () => held() == 1_797)

    Peers.return_to_live(2)
    expect catches_up(1_499, 5s) and stat(0, "passes") == 1_499
    expect held() == 300 and gap() == `{"from":1500,"to":1500}`

    Peers.return_to_live(1_500)
    expect catches_up(1_800, 5s) and stat(0, "passes") == 1_800
    expect held() == 0 and gap() == "null"
    expect Peers.asked.count(it => it.route == "events") == 1 and failing_calls() == ["events"]
  })
}
