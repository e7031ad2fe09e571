// Watches the real server find events that the live feed dropped from its end.
import server/scenarios { Peers, becomes_true, wait }
import ./fake_provider { FakeProvider, Outage, goal, pass, retraction }
import ./scene { catches_up, from_now, passes, shortest_pause, sizes_asked, stat, with_server }

with scenarios, Peers = FakeProvider.new()

test "a retraction that the live feed drops is found, though no event follows it" {
  with_server(() => {
    Peers.drop_from_live([3])
    Peers.publish([pass(8, "bo"), goal(9, "bo", "al"), retraction(2)])
    expect catches_up(3, 35s)
    expect stat(0, "goals") == 0 and stat(0, "passes") == 1
  })
}

test "a check for dropped events that fails is made again, and doesn't hold up the live feed" {
  with_server(() => {
    Peers.pause("events", each(404, 429), until: from_now(50s))
    wait(35s)
    Peers.drop_from_live([2])
    Peers.publish(passes(2))
    expect catches_up(1) and Peers.calls_refused == 1
    expect catches_up(2, 50s)
  })
}

test "events that the live feed dropped from its end are found in one check, however small its pages" {
  with_server(() => {
    Peers.spoil(6, :stray_quote)
    Peers.drop_from_live(List.filled_by(10, i => i + 1))
    Peers.publish(passes(10))
    expect catches_up(5, 35s)
  })
}

fn publish_and_drop(count: Int, from: Int) {
  Peers.drop_from_live(List.filled_by(count, i => from + i))
  Peers.publish(passes(count))
}

test "three matches that the live feed dropped are counted at the first check, which then rests" {
  with_server(() => {
    settled_at = from_now(45s)
    Peers.publish(passes(10))
    publish_and_drop(5_390, from: 11)
    expect catches_up(5_400, 40s) and stat(0, "passes") == 5_400

    wait(settled_at + 1m - from_now(0s))
    expect sizes_asked("events", after: settled_at).size == 2
  })
}

// What the provider does once the check has read its first page.
type Hitch = nothing | busy | rate_limit | bad_page | late_event | slow_pages

type Dropped = Int where 1 <= it <= 1_600

test "once a check finds dropped events, the rest come as fast as the provider sends them" (
  count: Dropped,
  is_whole_pages: Bool,
  hitch: Hitch,
) {
  with_server(() => {
    total = if is_whole_pages { count.round_up(500) } else { count }
    if hitch is :late_event and total > 1 { Peers.withhold(min(total - 1, 250)) }
    publish_and_drop(total, from: 1)
    Peers.slow_down(1ms)
    wait(30s)
    expect becomes_true(1s, () => not Peers.ranges_asked.is_empty())
    match hitch {
      :busy => Peers.break_down(:unavailable)
      :rate_limit => Peers.pause("events", 429, until: from_now(2s))
      :bad_page => Peers.break_down(:error_page)
      :slow_pages => Peers.slow_down(5ms)
      :nothing | :late_event => {}
    }

    wait(2s)
    Peers.mend()
    Peers.stop_withholding()
    expect catches_up(total, 10s)

    // A check that finds nothing is one call, every 30 seconds.
    wait(5s)
    settled_at = from_now(0s)
    wait(1m)
    expect sizes_asked("events", after: settled_at).size == 2
  })
}

test "an outage that begins during a catch-up brings no extra checks after its first minute" {
  with_server(() => {
    publish_and_drop(1_000, from: 1)
    Peers.slow_down(2ms)
    wait(30_500ms)
    Peers.break_down(each(Outage.all))
    wait(1m)
    settled_at = from_now(0s)
    wait(2m)
    expect shortest_pause("events", after: settled_at) is some(pause) and pause >= 30s
  })
}
