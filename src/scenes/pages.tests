// Watches the real server ask for smaller pages while full ones can't be read.
import server/scenarios { Behavior, Peers, becomes_true, set_peer_behavior, wait }
import ./fake_provider { FakeProvider, Outage, Treatment, play, provider_routes, provider_routes }
import ./scene {
  applied_through, catches_up, failing_calls, from_now, get, passes, sizes_asked, stat, with_server,
}

with scenarios, Peers = FakeProvider.new()

test "a backlog is read from a provider that's too slow for a full page" {
  with_server(() => {
    Peers.slow_down(12ms)
    Peers.publish(passes(600))
    expect catches_up(600, 2m) and stat(0, "passes") == 600
  })
}

test "a backlog is read though a full page of it is too large" {
  with_server(() => {
    large = play("pass", 1).put("player", "ann").put("tracking", "x".repeat(40_000)).finish()
    Peers.publish(List.filled(600, large))
    expect catches_up(600, 2m) and stat(0, "passes") == 600
  })
}

test "a gap is filled in smaller pages by a provider that's too slow for a full one" {
  with_server(() => {
    Peers.slow_down(12ms)
    Peers.drop_from_live(List.filled_by(600, i => i + 1))
    Peers.publish(passes(601))
    expect catches_up(601, 25s)
  })
}

test "an event that spoils its page holds up only those after it, until it's mended" {
  with_server(() => {
    Peers.spoil(6, :stray_quote)
    Peers.publish(passes(10))
    wait(2m)
    expect applied_through() == 5 and stat(0, "passes") == 5
    expect get("/feed").json_at("unreadable") == "[]"
    expect failing_calls() == ["live", "events"]

    Peers.mend()
    expect becomes_true(1m, () => applied_through() == 10 and failing_calls().is_empty())
    expect stat(0, "passes") == 10
  })
}

type Treatments = List<Treatment> where 1 <= it.size <= 8

// At 4 seconds an event, only a page of one arrives in time.
type SecondsPerEvent = Int where 0 <= it <= 4

test "every event that the provider can send by itself is counted, once all before it have come" (
  treatments: Treatments,
  seconds: SecondsPerEvent,
  is_live_feed_down: Bool,
) {
  with_server(() => {
    for index, treatment in treatments { Peers.treat(index + 1, treatment) }
    if is_live_feed_down { Peers.pause("live", 503, until: from_now(24h)) }
    Peers.slow_down(Duration.from_seconds(seconds))
    Peers.publish(passes(treatments.size))
    sendable = treatments.find_where(it => it.flaw is not none) else treatments.size
    expect catches_up(sendable, 10m)
    wait(1m)
    expect applied_through() == sendable

    Peers.mend()
    expect catches_up(treatments.size, 10m) and stat(0, "passes") == treatments.size
  })
}

test "a provider that's only busy for a moment is still asked for full pages" {
  with_server(() => {
    Peers.break_down(:unavailable)
    wait(1s)
    Peers.publish(passes(600))
    Peers.mend()
    expect catches_up(600, 3s)
    expect Peers.asked.all(it => it.size == 500)
  })
}

test "once an outage is over, one small page shows it, and the rest are full" {
  with_server(() => {
    Peers.break_down(each(Outage.all))
    wait(5m)
    Peers.publish(passes(1100))
    Peers.mend()
    mended_at = from_now(0s)
    expect catches_up(1100, 16s)
    wait(1m)
    for route in provider_routes {
      sizes = sizes_asked(route, after: mended_at)
      expect sizes[0] == 1 and sizes[1..].all(size => size == 500)
    }
  })
}

test "a page is read though it has a comment and trailing commas" {
  with_server(() => {
    body = `{"events":[/* late */ {"seq":1,"type":"pass","match":"m","minute":1,"player":"al",},]}`
    set_peer_behavior("provider", Behavior { response: :status(200), path: "/live", body })
    expect catches_up(1)
    sheet = get("/matches/m")
    expect sheet.text_at("players.0.player") == "al" and sheet.int_at("players.0.passes") == 1
    expect failing_calls().is_empty()
  })
}
