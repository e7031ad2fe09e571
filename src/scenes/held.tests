// Watches the real server count events that it had held, with no more help from the provider.
import server/scenarios { Peers, becomes_true, set_disk_fault, wait }
import ./fake_provider { FakeProvider, Outage, pass }
import ./scene { catches_up, failing_calls, from_now, get, passes, stat, with_server }

with scenarios, Peers = FakeProvider.new()

fn held() -> Int { get("/feed").int_at("held") }

fn gap() -> Text { get("/feed").json_at("gap") }

test "held events are counted once the live feed fills their gap, though /events has to wait" {
  with_server(() => {
    Peers.pause("events", 429, until: from_now(1h))
    Peers.send_each_once()
    Peers.drop_from_live([2, 1_500])
    Peers.publish(passes(1_800))
    expect becomes_true(5s, () => held() == 1_797)

    Peers.return_to_live(2)
    expect catches_up(1_499, 5s) and stat(0, "passes") == 1_499
    expect held() == 300 and gap() == `{"from":1500,"to":1500}`

    Peers.return_to_live(1_500)
    expect catches_up(1_800, 5s) and stat(0, "passes") == 1_800
    expect held() == 0 and gap() == "null"
    expect Peers.asked.count(it => it.route == "events") == 1 and failing_calls() == ["events"]
  })
}

// How /events answers while the gap is open.
type Refusal = says_to_wait | lacks_the_event

// What goes wrong just after the live feed has sent the missing event.
type Mishap = nothing | outage(Outage) | live_says_to_wait

type Backlog = Int where 1 <= it <= 1_700

test "whatever the provider does, saved events with none missing before them are soon counted" (
  backlog: Backlog,
  refusal: Refusal,
  mishap: Mishap,
) {
  with_server(() => {
    match refusal {
      :says_to_wait => Peers.pause("events", 429, until: from_now(1h))
      :lacks_the_event => {}
    }

    Peers.send_each_once()
    Peers.withhold(1)
    Peers.publish(passes(1 + backlog))
    wait(20_250ms)
    expect held() == backlog

    Peers.return_to_live(1)
    while not Peers.first_sent.has(1) { wait(50ms) }
    match mishap {
      :nothing => {}
      :outage(outage) => Peers.break_down(outage)
      :live_says_to_wait => Peers.pause("live", 429, until: from_now(1h))
    }

    expect catches_up(1 + backlog, 2s) and held() == 0
  })
}

test "held events that the disk won't let be counted show as a failure until it will" {
  with_server(() => {
    Peers.pause("events", 429, until: from_now(1h))
    Peers.send_each_once()
    Peers.drop_from_live([1])
    Peers.publish(passes(1_200))
    expect becomes_true(5s, () => held() == 1_199)

    set_disk_fault(:error_after(1))
    Peers.return_to_live(1)
    expect catches_up(500)
    Peers.pause("live", 429, until: from_now(1h))
    expect becomes_true(10s, () => failing_calls() == ["live", "events", "save"])

    set_disk_fault(:ok)
    expect catches_up(1_200, 15s) and failing_calls() == ["live", "events"]
  })
}

test "a backlog of more than a batch is applied, though nothing more arrives" {
  with_server(() => {
    Peers.withhold(1)
    Peers.publish(passes(1))
    for seq in 2..=1100 { Peers.keep_sending(seq, pass(1, "ann")) }
    expect becomes_true(2s, () => get("/feed").int_at("held") == 1099)

    Peers.stop_repeating()
    Peers.stop_withholding()
    expect catches_up(1100, 15s)
  })
}
