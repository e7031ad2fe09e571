// Watches the real server heed a refusal's Retry-After.
import server/scenarios {
  Behavior, Checkpoint, Peers, becomes_true, checkpoint, consistently, set_peer_behavior, start,
  wait,
}
import ./fake_provider { FakeProvider, pass, pass_in }
import ./scene {
  catches_up, failing_calls, from_now, get, is_stale, passes, with_feed, with_server,
}

with scenarios, Peers = FakeProvider.new()

test "each call waits as long as the provider says, and is then made again" {
  with_server(() => {
    pause = each(3s, 45s, 5m)
    Peers.pause(each("live", "events"), each(429, 503), until: from_now(pause))
    Peers.drop_from_live([1])
    Peers.publish(passes(2))
    wait(pause)
    expect catches_up(2, 11s)
    expect Peers.calls_refused == 1
  })
}

test "a gap isn't asked for again while the provider has said to wait" {
  with_server(() => {
    Peers.pause("events", 429, until: from_now(1m))
    Peers.drop_from_live([1])
    Peers.publish(passes(2))
    expect catches_up(2, 75s)
    expect Peers.calls_refused == 1
  })
}

test "a gap isn't asked for while the check for dropped events has been told to wait" {
  with_server(() => {
    Peers.pause("events", 429, until: from_now(90s))
    wait(35s)
    Peers.drop_from_live([1])
    Peers.publish(passes(2))
    expect catches_up(2, 1m)
    expect Peers.calls_refused == 1
  })
}

test "a wait that the provider asked for is cut short by a shutdown" {
  with_server(() => {
    Peers.pause(each("live", "events"), 429, until: from_now(1h))
    Peers.drop_from_live([1])
    Peers.publish(passes(2))
    expect becomes_true(2s, () => Peers.calls_refused == 1)
    since = checkpoint()
    scenarios.send_sigterm()
    expect becomes_true(2s, () => since.exit_codes() == [0])

    // A job's try gets a few seconds to finish, as a request does.
    expect checkpoint().at - since.at < 8_000
  })
}

// What the provider does in one stretch of 20 seconds.
type Stretch = quiet | opens_a_gap | fills_the_gap_live
type Stretches = List<Stretch> where it.size <= 6

test "however gaps come and go, no call is made while it's been told to wait" (
  stretches: Stretches,
) {
  with_server(() => {
    Peers.pause("events", 429, until: from_now(1h))
    var missing = 1
    for stretch in stretches {
      match stretch {
        :quiet => {}
        :opens_a_gap => Peers.keep_sending(missing + 1, pass(1, "ann"))
        :fills_the_gap_live => {
          for seq in missing..missing + 2 { Peers.keep_sending(seq, pass(1, "ann")) }
          missing += 2
        }
      }

      wait(20s)
    }

    expect Peers.calls_refused <= 1
  })
}

type BodyFate = whole | byte_short | missing | bad_chunks | too_large | stalls

// From now on, this route refuses every call, and says to wait a minute.
fn refuse(route: Str, status: Int, fate: BodyFate) {
  var refusal = Behavior {
    response: :status(status),
    path: "/{route}",
    headers: [("retry-after", "60")],
    body: "busy",
  }

  match fate {
    :whole => {}
    :byte_short => refusal.headers.push(("content-length", "5"))
    :missing => {
      refusal.headers.push(("content-length", "4"))
      refusal.body = ""
    }
    :bad_chunks => refusal.headers.push(("transfer-encoding", "chunked"))
    :too_large => refusal.headers.push(("content-length", "20000000"))
    :stalls => {
      refusal.body = "busy".repeat(10_000)
      refusal.send_duration = 20s
    }
  }

  set_peer_behavior("provider", refusal)
}

fn calls_of(route: Str, since: Checkpoint) -> Int { since.outgoing_calls("GET /{route}").size }

fn open_gap() {
  Peers.drop_from_live([1])
  Peers.publish(passes(2))
}

test "a refusal's wait is heeded though its body is cut off or stalls" {
  with_server(() => {
    wait(250ms)
    (route, status) = each(("live", 429), ("events", 503))
    fate = each(BodyFate.all)
    since = checkpoint()
    refuse(route, status, fate)
    open_gap()
    expect becomes_true(6s, () => failing_calls() == [route])
    expect consistently(54s, () => failing_calls() == [route])
    expect calls_of(route, since) == 1
  })
}

// A gap opens around the time of the check for dropped events, so two tasks may want /events.
type Tenths = Int where 280 <= it <= 360
type Refused = Int where 400 <= it <= 599

test "whatever becomes of a refusal's body, and whoever calls next, no call comes within its wait" (
  status: Refused,
  fate: BodyFate,
  is_live: Bool,
  gap_opens: Tenths,
) {
  with_server(() => {
    route = if is_live { "live" } else { "events" }
    wait(250ms)
    since = checkpoint()
    refuse(route, status, fate)
    wait(100ms * gap_opens)
    open_gap()
    wait(80s)

    calls = since.outgoing_calls("GET /{route}")
    expect calls.size == 2 and calls[1].at - calls[0].at >= 60_000
  })
}

test "a gap that opens while the check's refusal is stalling waits too" {
  with_server(() => {
    since = checkpoint()
    refuse("events", 503, :stalls)
    wait(31s)
    open_gap()
    wait(58s)
    expect calls_of("events", since) == 1
  })
}

test "a restart ends a wait, and the failure that came with it" {
  with_feed([pass_in("m", 1, "al")], () => {
    Peers.pause("live", 429, until: from_now(1h))
    expect becomes_true(2s, () => failing_calls() == ["live"]) and is_stale("m")

    scenarios.kill()
    Peers.pause("live", 429, until: from_now(0s))
    Peers.publish([pass_in("m", 1, "al")])
    start([])
    expect catches_up(2, 5s) and get("/matches/m").int_at("players.0.passes") == 2
    expect failing_calls().is_empty() and not is_stale("m")
  })
}
