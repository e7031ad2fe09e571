// Watches the real server retry the provider's calls, and say which are failing.
import server/scenarios { Peers, becomes_true, consistently, set_peer, start, wait }
import ./fake_provider { FakeProvider, Outage, Treatment, pass, provider_routes, provider_routes }
import ./scene {
  applied_through, catches_up, failing_calls, failures, from_now, get, passes, shortest_pause,
  sizes_asked, stat, with_server,
}

with scenarios, Peers = FakeProvider.new()

test "the feed is picked up soon after the provider's trouble ends" {
  with_server(() => {
    set_peer("provider", each(:down, :stall, :status(500), :status(401)))
    Peers.publish([pass(1, "ann")])
    wait(2m)
    expect applied_through() == 0
    set_peer("provider", :ok)
    expect catches_up(1, 16s)
  })
}

test "after an outage's first minute, smaller pages bring no extra calls" {
  with_server(() => {
    has_gap = each(false, true)
    if has_gap { Peers.keep_sending(1_000, pass(1, "ann")) }

    // It begins just before a check for dropped events, or just after one.
    wait(each(29s, 31s))
    Peers.break_down(each(Outage.all))
    wait(1m)
    settled_at = from_now(0s)
    Peers.break_down(each(Outage.all))
    wait(2m)
    expect shortest_pause("live", after: settled_at) is some(pause) and pause >= 10s
    expect shortest_pause("events", after: settled_at) is some(pause)
      and pause >= if has_gap { 10s } else { 30s }
  })
}

test "an outage shows in the feed's status from when it began until it's over" {
  with_server(() => {
    set_peer("provider", :status(503))
    wait(1m)
    expect failing_calls() == ["live", "events"]
    since = failures("since")
    expect since == ["2027-03-01T09:00:00Z", "2027-03-01T09:00:30Z"]
    wait(3m)
    expect failing_calls() == ["live", "events"] and failures("since") == since
    wait(1m)

    Peers.publish(passes(20_000))
    set_peer("provider", :ok)
    expect becomes_true(1m, () => applied_through() == 20_000 and failing_calls().is_empty())
    expect stat(0, "passes") == 20_000
    expect sizes_asked("live", after: Moment.epoch()).last() == 500
  })
}

test "a refusal shows all through its wait, without the token or the provider's reply" {
  with_server(() => {
    scenarios.kill()
    began = from_now(0s)
    Peers.pause("live", 429, until: began + 1m)
    start(["FEED_TOKEN=s3cret"])
    wait(2s)
    expect consistently(57s, () => failing_calls() == ["live"])
    expect failures("reason") == ["the provider answered with status 429"]
    expect not get("/feed").contains("s3cret")
    expect becomes_true(3s, () => failing_calls().is_empty())
    expect Peers.calls_refused == 1
  })
}

test "a page that doesn't fill its gap isn't a failure" {
  with_server(() => {
    Peers.withhold(2)
    Peers.publish(passes(3))
    wait(5s)
    expect get("/feed").body
      == `{"applied_through":1,"held":1,"gap":{"from":2,"to":2},"unreadable":[],"failures":[]}`
  })
}

test "a failure's reason is that of the latest try" {
  with_server(() => {
    set_peer("provider", :down)
    wait(1s)
    expect failures("reason") == ["no connection could be made to the provider"]

    set_peer("provider", :ok)
    Peers.break_down(:error_page)
    wait(5s)
    expect failures("reason") == ["the response wasn't a page of events in JSON"]

    Peers.break_down(:silent)
    wait(20s)
    expect get("/feed").json_at("failures")
      == `[{"call":"live","since":"2027-03-01T09:00:00Z","reason":"no response arrived in time"}]`
  })
}

// What the provider does next.
type Turn = publishes(Treatment) | breaks_down(Outage) | pauses_live | pauses_events | mends
type Seconds = Int where 1 <= it <= 40
type Turns = List<(Turn, Seconds)> where it.size <= 6

// When a route's unbroken run of failures began, going by the provider's own record of its calls.
fn failing_since(route: Str, now: Moment) -> Moment? {
  var since: Moment? = none
  for call in Peers.asked
      .filter(it => it.route == route and it.ended_at <= now)
      .sorted_by(it => it.ended_at) {
    since = if call.is_read { none } else { since else call.ended_at }
  }

  since
}

test "whatever the provider does, the status lists just the calls whose latest try failed" (
  turns: Turns,
) {
  with_server(() => {
    // This keeps the checks from falling at the very moment of a call.
    wait(250ms)
    var published = 0
    for (turn, seconds) in turns {
      match turn {
        :publishes(treatment) => {
          published += 1
          Peers.treat(published, treatment)
          Peers.publish(passes(1))
        }
        :breaks_down(outage) => Peers.break_down(outage)
        :pauses_live => Peers.pause("live", 429, until: from_now(20s))
        :pauses_events => Peers.pause("events", 503, until: from_now(50s))
        :mends => Peers.mend()
      }

      wait(Duration.from_seconds(seconds))
      now = from_now(0s)
      failing = provider_routes.filter(route => failing_since(route, now) is not none)
      expect failing_calls() == failing
      expect failures("since")
        == failing.filter_map(route => failing_since(route, now)).map(it => "{"{it}"[..19]}Z")

      // No reason has the provider's address, or anything from its reply.
      expect failures("reason")
        .all(reason => ["127.0", "token", "soon", "\""].all(it => not reason.contains(it)))
    }
  })
}
