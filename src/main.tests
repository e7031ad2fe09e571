// These tests run the real server on a simulated network, disk and clock.
import server/scenarios {
  Peers, becomes_true, checkpoint, consistently, power_loss, set_peer, start, wait,
}
import ./scenes/fake_provider { FakeProvider, Flaw, Outage, goal, pass, play, retraction }
import ./scenes/scene {
  applied_through, catches_up, failing_calls, failures, from_now, get, passes, shortest_pause,
  sizes_asked, stat, with_server,
}

with scenarios, Peers = FakeProvider.new()

test "a new server has applied nothing" {
  with_server(() => {
    expect get("/feed").body
      == `{"applied_through":0,"held":0,"gap":null,"unreadable":[],"failures":[]}`
  })
}

test "the live feed is followed, and its position survives a power loss" {
  with_server(() => {
    Peers.publish([pass(1, "ann"), pass(2, "bo")])
    expect catches_up(2)

    set_peer("provider", :down)
    power_loss()
    start([])
    expect applied_through() == 2

    Peers.publish([pass(3, "ann")])
    set_peer("provider", :ok)
    expect catches_up(3, 10s)
  })
}

test "the feed is picked up soon after the provider's trouble ends" {
  with_server(() => {
    set_peer("provider", each(:down, :stall, :status(500), :status(401)))
    Peers.publish([pass(1, "ann")])
    wait(2m)
    expect applied_through() == 0
    set_peer("provider", :ok)
    expect catches_up(1, 16s)
  })
}

test "the provider's token goes to the provider, and not to the log" {
  with_server(() => {
    scenarios.kill()
    since = checkpoint()
    start(["FEED_TOKEN=a-token-for-the-feed"])
    set_peer("provider", :status(401))
    wait(2s)
    expect since.places_reached("a-token-for-the-feed") == [:peer("provider")]
  })
}

// The live feed and the refetch both write to the ledger here, in many orders, among crashes, disk
// faults and lost replies.
test "whatever fails, the corrected statistics come out the same" {
  with_server(() => {
    Peers.drop_from_live([1, 4])
    Peers.keep_sending(2, pass(8, "al"))
    simulate(() => {
      Peers.publish([pass(7, "al"), pass(8, "al"), goal(9, "bo", "al")])
      wait(600ms)
      Peers.publish([retraction(3), goal(9, "cy", "al")])
      wait(600ms)
    })

    expect catches_up(5, 1m)
    expect get("/matches/derby").json_at("players")
      == "["
        + [
          `{"player":"al","goals":0,"assists":1,"shots":0,"passes":2,"minutes":9}`,
          `{"player":"cy","goals":1,"assists":0,"shots":0,"passes":0,"minutes":9}`,
        ].join(",")
        + "]"
  })
}

test "a backlog is read from a provider that's too slow for a full page" {
  with_server(() => {
    Peers.slow_down(12ms)
    Peers.publish(passes(600))
    expect catches_up(600, 2m) and stat(0, "passes") == 600
  })
}

test "a backlog is read though a full page of it is too large" {
  with_server(() => {
    large = play("pass", 1).put("player", "ann").put("tracking", "x".repeat(40_000)).finish()
    Peers.publish(List.filled(600, large))
    expect catches_up(600, 2m) and stat(0, "passes") == 600
  })
}

test "an event that spoils its page holds up only those after it, until it's mended" {
  with_server(() => {
    Peers.spoil(6, :stray_quote)
    Peers.publish(passes(10))
    wait(2m)
    expect applied_through() == 5 and stat(0, "passes") == 5
    expect get("/feed").json_at("unreadable") == "[]"
    expect failing_calls() == ["live", "events"]

    Peers.mend()
    expect becomes_true(1m, () => applied_through() == 10 and failing_calls().is_empty())
    expect stat(0, "passes") == 10
  })
}

// How the provider treats one event.
data Treatment { is_dropped: Bool, flaw: Flaw? }
type Treatments = List<Treatment> where 1 <= it.size <= 8

fn treat(seq: Int, treatment: Treatment) {
  if treatment.is_dropped { Peers.drop_from_live([seq]) }
  if treatment.flaw is some(flaw) { Peers.spoil(seq, flaw) }
}

// At 4 seconds an event, only a page of one arrives in time.
type SecondsPerEvent = Int where 0 <= it <= 4

test "every event that the provider can send by itself is counted, once all before it have come" (
  treatments: Treatments,
  seconds: SecondsPerEvent,
  is_live_feed_down: Bool,
) {
  with_server(() => {
    for index, treatment in treatments { treat(index + 1, treatment) }
    if is_live_feed_down { Peers.pause("live", 503, until: from_now(24h)) }
    Peers.slow_down(Duration.from_seconds(seconds))
    Peers.publish(passes(treatments.size))
    sendable = treatments.find_where(it => it.flaw is not none) else treatments.size
    expect catches_up(sendable, 10m)
    wait(1m)
    expect applied_through() == sendable

    Peers.mend()
    expect catches_up(treatments.size, 10m) and stat(0, "passes") == treatments.size
  })
}

test "a gap is filled in smaller pages by a provider that's too slow for a full one" {
  with_server(() => {
    Peers.slow_down(12ms)
    Peers.drop_from_live(List.filled_by(600, i => i + 1))
    Peers.publish(passes(601))
    expect catches_up(601, 25s)
  })
}

test "once an outage is over, one small page shows it, and the rest are full" {
  with_server(() => {
    Peers.break_down(each(Outage.all))
    wait(5m)
    Peers.publish(passes(1100))
    Peers.mend()
    mended_at = from_now(0s)
    expect catches_up(1100, 16s)
    wait(1m)
    for route in provider_routes {
      sizes = sizes_asked(route, after: mended_at)
      expect sizes[0] == 1 and sizes[1..].all(size => size == 500)
    }
  })
}

test "a provider that's only busy for a moment is still asked for full pages" {
  with_server(() => {
    Peers.break_down(:unavailable)
    wait(1s)
    Peers.publish(passes(600))
    Peers.mend()
    expect catches_up(600, 3s)
    expect Peers.asked.all(it => it.size == 500)
  })
}

test "after an outage's first minute, smaller pages bring no extra calls" {
  with_server(() => {
    has_gap = each(false, true)
    if has_gap { Peers.keep_sending(1_000, pass(1, "ann")) }

    // It begins just before a check for dropped events, or just after one.
    wait(each(29s, 31s))
    Peers.break_down(each(Outage.all))
    wait(1m)
    settled_at = from_now(0s)
    Peers.break_down(each(Outage.all))
    wait(2m)
    expect shortest_pause("live", after: settled_at) is some(pause) and pause >= 10s
    expect shortest_pause("events", after: settled_at) is some(pause)
      and pause >= if has_gap { 10s } else { 30s }
  })
}

test "an outage shows in the feed's status from when it began until it's over" {
  with_server(() => {
    set_peer("provider", :status(503))
    wait(1m)
    expect failing_calls() == ["live", "events"]
    since = failures("since")
    expect since == ["2027-03-01T09:00:00Z", "2027-03-01T09:00:30Z"]
    wait(3m)
    expect failing_calls() == ["live", "events"] and failures("since") == since
    wait(1m)

    Peers.publish(passes(20_000))
    set_peer("provider", :ok)
    expect becomes_true(1m, () => applied_through() == 20_000 and failing_calls().is_empty())
    expect stat(0, "passes") == 20_000
    expect sizes_asked("live", after: Moment.epoch()).last() == 500
  })
}

test "a refusal shows all through its wait, without the token or the provider's reply" {
  with_server(() => {
    scenarios.kill()
    began = from_now(0s)
    Peers.pause("live", 429, until: began + 1m)
    start(["FEED_TOKEN=s3cret"])
    wait(2s)
    expect consistently(57s, () => failing_calls() == ["live"])
    expect failures("reason") == ["the provider answered with status 429"]
    expect not get("/feed").contains("s3cret")
    expect becomes_true(3s, () => failing_calls().is_empty())
    expect Peers.calls_refused == 1
  })
}

test "a page that doesn't fill its gap isn't a failure" {
  with_server(() => {
    Peers.withhold(2)
    Peers.publish(passes(3))
    wait(5s)
    expect get("/feed").body
      == `{"applied_through":1,"held":1,"gap":{"from":2,"to":2},"unreadable":[],"failures":[]}`
  })
}

// What the provider does next.
type Turn = publishes(Treatment) | breaks_down(Outage) | pauses_live | pauses_events | mends
type Seconds = Int where 1 <= it <= 40
type Turns = List<(Turn, Seconds)> where it.size <= 6

const provider_routes: List<Text> = ["live", "events"]

// When a route's unbroken run of failures began, going by the provider's own record of its calls.
fn failing_since(route: Str, now: Moment) -> Moment? {
  var since: Moment? = none
  for call in Peers.asked
      .filter(it => it.route == route and it.ended_at <= now)
      .sorted_by(it => it.ended_at) {
    since = if call.is_read { none } else { since else call.ended_at }
  }

  since
}

test "whatever the provider does, the status lists just the calls whose latest try failed" (
  turns: Turns,
) {
  with_server(() => {
    // This keeps the checks from falling at the very moment of a call.
    wait(250ms)
    var published = 0
    for (turn, seconds) in turns {
      match turn {
        :publishes(treatment) => {
          published += 1
          treat(published, treatment)
          Peers.publish(passes(1))
        }
        :breaks_down(outage) => Peers.break_down(outage)
        :pauses_live => Peers.pause("live", 429, until: from_now(20s))
        :pauses_events => Peers.pause("events", 503, until: from_now(50s))
        :mends => Peers.mend()
      }

      wait(Duration.from_seconds(seconds))
      now = from_now(0s)
      failing = provider_routes.filter(route => failing_since(route, now) is not none)
      expect failing_calls() == failing
      expect failures("since")
        == failing.filter_map(route => failing_since(route, now)).map(it => "{"{it}"[..19]}Z")

      // No reason has the provider's address, or anything from its reply.
      expect failures("reason")
        .all(reason => ["127.0", "token", "soon", "\""].all(it => not reason.contains(it)))
    }
  })
}

test "a failure's reason is that of the latest try" {
  with_server(() => {
    set_peer("provider", :down)
    wait(1s)
    expect failures("reason") == ["no connection could be made to the provider"]

    set_peer("provider", :ok)
    Peers.break_down(:error_page)
    wait(5s)
    expect failures("reason") == ["the response wasn't a page of events in JSON"]

    Peers.break_down(:silent)
    wait(20s)
    expect get("/feed").json_at("failures")
      == `[{"call":"live","since":"2027-03-01T09:00:00Z","reason":"no response arrived in time"}]`
  })
}
