// The tests in this folder run the real server on a simulated network, disk and clock. This is what
// they share: starting it, and reading how it's doing.
import server/scenarios {
  OpenStream, Peers, Reply, anonymous, becomes_true, checkpoint, peer_address,
}
import ./fake_provider { FakeProvider, pass }
import ../main

with scenarios, Peers = FakeProvider.new()

pub fn with_server(scene: fn()) {
  scenarios.run(main.main, settings: ["FEED_URL={peer_address("provider")}"], scene)
}

// The scene begins once the server has applied these events.
pub fn with_feed(events: [Text], scene: fn()) {
  with_server(() => {
    Peers.publish(events)
    expect catches_up(events.size)
    scene()
  })
}

pub fn get(path: Str) -> Reply { anonymous().get(path) }

pub fn applied_through() -> Int { get("/feed").int_at("applied_through") }

pub fn catches_up(seq: Int, time: Duration = 2s) -> Bool {
  becomes_true(time, () => applied_through() == seq)
}

// One field of each entry in the feed's list of failures.
pub fn failures(field: Str) -> List<Text> {
  status = get("/feed")
  List.filled_by(status.int_at("failures.size"), i => status.text_at("failures.{i}.{field}"))
}

pub fn failing_calls() -> List<Text> { failures("call") }

pub fn is_stale(match_id: Str = "derby") -> Bool {
  stale = get("/matches/{match_id}").json_at("stale")
  expect stale is "true" | "false"
  stale == "true"
}

// One statistic of the derby's player at `index`.
pub fn stat(index: Int, name: Str) -> Int { get("/matches/derby").int_at("players.{index}.{name}") }

pub fn passes(count: Int) -> List<Text> { List.filled(count, pass(1, "ann")) }

pub fn from_now(time: Duration) -> Moment { Moment.from_ms(checkpoint().at) + time }

pub fn sizes_asked(route: Str, after: Moment) -> List<Int> {
  Peers.asked.filter(it => it.route == route and it.at >= after).map(it => it.size)
}

// The shortest time between two calls of a route.
pub fn shortest_pause(route: Str, after: Moment) -> Duration? {
  times = Peers.asked.filter(it => it.route == route and it.at >= after).map(it => it.at)
  List.filled_by(times.size - 1, i => times[i + 1] - times[i]).min()
}

pub fn open_stream(match_id: Str = "derby") -> OpenStream {
  anonymous().stream("/matches/{match_id}/live")
}

// A dashboard only reads its sheet when it's told to. It shows none while its match isn't found.
pub data Dashboard { match_id: Text, stream: OpenStream, shown: Text? = none }

pub fn Dashboard.new(match_id: Str = "derby") -> Dashboard {
  Dashboard { match_id, stream: open_stream(match_id) }
}

// Returns whether it was told.
pub fn Dashboard.follow(edit self, time: Duration) -> Bool {
  if @stream.read_for(time).is_empty() { return false }
  reply = get("/matches/{@match_id}")
  @shown = if reply.status() == 404 { none } else { copy reply.body }
  true
}
