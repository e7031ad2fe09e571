// What the tests of the real server share: starting it, and reading how it's doing.
import server/scenarios { Peers, anonymous, becomes_true, checkpoint, peer_address }
import ./fake_provider { FakeProvider, pass }
import ./main

with scenarios, Peers = FakeProvider.new()

pub fn with_server(scene: fn()) {
  scenarios.run(main.main, settings: ["FEED_URL={peer_address("provider")}"], scene)
}

pub fn applied_through() -> Int { anonymous().get("/feed").int_at("applied_through") }

pub fn catches_up(seq: Int, time: Duration = 2s) -> Bool {
  becomes_true(time, () => applied_through() == seq)
}

// One field of each entry in the feed's list of failures.
pub fn failures(field: Str) -> List<Text> {
  status = anonymous().get("/feed")
  List.filled_by(status.int_at("failures.size"), i => status.text_at("failures.{i}.{field}"))
}

pub fn failing_calls() -> List<Text> { failures("call") }

// One statistic of the derby's player at `index`.
pub fn stat(index: Int, name: Str) -> Int {
  anonymous().get("/matches/derby").int_at("players.{index}.{name}")
}

pub fn passes(count: Int) -> List<Text> { List.filled(count, pass(1, "ann")) }

pub fn from_now(time: Duration) -> Moment { Moment.from_ms(checkpoint().at) + time }

pub fn sizes_asked(route: Str, after: Moment) -> List<Int> {
  Peers.asked.filter(it => it.route == route and it.at >= after).map(it => it.size)
}

// The shortest time between two calls of a route.
pub fn shortest_pause(route: Str, after: Moment) -> Duration? {
  times = Peers.asked.filter(it => it.route == route and it.at >= after).map(it => it.at)
  List.filled_by(times.size - 1, i => times[i + 1] - times[i]).min()
}
