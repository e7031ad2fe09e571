// Watches the real server heed a refusal's Retry-After, whatever becomes of its body.
import server/scenarios {
  Behavior, Checkpoint, Peers, becomes_true, checkpoint, consistently, set_peer_behavior, wait,
}
import ./fake_provider { FakeProvider }
import ./scene { failing_calls, passes, with_server }

with scenarios, Peers = FakeProvider.new()

type BodyFate = whole | byte_short | missing | bad_chunks | too_large | stalls

// From now on, this route refuses every call, and says to wait a minute.
fn refuse(route: Str, status: Int, fate: BodyFate) {
  var refusal = Behavior {
    response: :status(status),
    path: "/{route}",
    headers: [("retry-after", "60")],
    body: "busy",
  }

  match fate {
    :whole => {}
    :byte_short => refusal.headers.push(("content-length", "5"))
    :missing => {
      refusal.headers.push(("content-length", "4"))
      refusal.body = ""
    }
    :bad_chunks => refusal.headers.push(("transfer-encoding", "chunked"))
    :too_large => refusal.headers.push(("content-length", "20000000"))
    :stalls => {
      refusal.body = "busy".repeat(10_000)
      refusal.send_duration = 20s
    }
  }

  set_peer_behavior("provider", refusal)
}

fn calls_of(route: Str, since: Checkpoint) -> Int { since.outgoing_calls("GET /{route}").size }

fn open_gap() {
  Peers.drop_from_live([1])
  Peers.publish(passes(2))
}

test "a refusal's wait is heeded though its body is cut off or stalls" {
  with_server(() => {
    wait(250ms)
    (route, status) = each(("live", 429), ("events", 503))
    fate = each(BodyFate.all)
    since = checkpoint()
    refuse(route, status, fate)
    open_gap()
    expect becomes_true(6s, () => failing_calls() == [route])
    expect consistently(54s, () => failing_calls() == [route])
    expect calls_of(route, since) == 1
  })
}

// A gap opens around the time of the check for dropped events, so two tasks may want /events.
type Tenths = Int where 280 <= it <= 360
type Refused = Int where 400 <= it <= 599

test "whatever becomes of a refusal's body, and whoever calls next, no call comes within its wait" (
  status: Refused,
  fate: BodyFate,
  is_live: Bool,
  gap_opens: Tenths,
) {
  with_server(() => {
    route = if is_live { "live" } else { "events" }
    wait(250ms)
    since = checkpoint()
    refuse(route, status, fate)
    wait(100ms * gap_opens)
    open_gap()
    wait(80s)

    calls = since.outgoing_calls("GET /{route}")
    expect calls.size == 2 and calls[1].at - calls[0].at >= 60_000
  })
}

test "a gap that opens while the check's refusal is stalling waits too" {
  with_server(() => {
    since = checkpoint()
    refuse("events", 503, :stalls)
    wait(31s)
    open_gap()
    wait(58s)
    expect calls_of("events", since) == 1
  })
}
