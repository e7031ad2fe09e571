// Watches the real server's warning that a sheet's numbers may be behind.
import json
import server/scenarios {
  Peers, Reply, anonymous, becomes_true, checkpoint, peer_address, power_loss, start,
}
import ./fake_provider { FakeProvider, pass, play }
import ./main
import ./sheet { Line, Sheet }

with scenarios, Peers = FakeProvider.new()

fn get(path: Str) -> Reply { anonymous().get(path) }

fn is_stale(match_id: Str = "derby") -> Bool {
  json.decode<Bool>(get("/matches/{match_id}").json_at("stale"))
}

fn has_gap() -> Bool { get("/feed").json_at("gap") != "null" }

fn has_failure() -> Bool { get("/feed").int_at("failures.size") > 0 }

fn from_now(time: Duration) -> Moment { Moment.from_ms(checkpoint().at) + time }

fn in_cup(kind: Str, minute: Int) -> Text { play(kind, minute, "cup").put("player", "al").finish() }

fn with_two_matches(scene: fn()) {
  scenarios.run(main.main, settings: ["FEED_URL={peer_address("provider")}"], () => {
    Peers.publish([play("goal", 9).put("scorer", "bo").finish(), in_cup("pass", 3)])
    expect becomes_true(2s, () => get("/feed").int_at("applied_through") == 2)
    scene()
  })
}

// Event 3 is missing, and 4 waits for it. Neither is in the derby.
fn open_gap() {
  Peers.withhold(3)
  Peers.publish([in_cup("shot", 4), in_cup("pass", 5)])
  expect becomes_true(2s, has_gap)
}

fn fill_gap() {
  Peers.stop_withholding()
  expect becomes_true(15s, () => not has_gap())
}

fn begin_outage() {
  Peers.break_down(:unavailable)
  expect becomes_true(2s, has_failure)
}

fn end_outage() {
  Peers.mend()
  expect becomes_true(35s, () => not has_failure())
}

// The reply for a match with one player, whose line is (goals, assists, shots, passes, minutes).
fn sheet_json(match_id: Str, revision: Int, player: Str, line: [Int; 5], stale: Bool) -> Text {
  [goals, assists, shots, passes, minutes] = line
  players: List<Line> = [Line { player, goals, assists, shots, passes, minutes }]
  numbers = json.encode(Sheet { match_id, revision, elapsed: minutes, players })
  "{numbers.trim_suffix("}")},\"stale\":{stale}}"
}

fn first_derby(stale: Bool) -> Text { sheet_json("derby", 1, "bo", [1, 0, 0, 0, 9], stale) }

test "a sheet ends with its warning, which is off while the feed is well" {
  with_two_matches(() => {
    expect get("/matches/derby").body
      == `{"match":"derby","revision":1,"elapsed":9,"players":[`
        + `{"player":"bo","goals":1,"assists":0,"shots":0,"passes":0,"minutes":9}],"stale":false}`
  })
}

test "a gap makes every sheet stale until it's filled, even across a restart" {
  with_two_matches(() => {
    open_gap()
    expect get("/matches/derby").status() == 200
    expect get("/matches/derby").body == first_derby(stale: true)
    expect get("/matches/cup").body == sheet_json("cup", 2, "al", [0, 0, 0, 1, 3], stale: true)
    expect get("/matches/nowhere").status() == 404

    power_loss()
    start([])
    expect is_stale()

    fill_gap()
    expect get("/matches/derby").body == first_derby(stale: false)
    expect get("/matches/cup").body == sheet_json("cup", 4, "al", [0, 0, 1, 2, 5], stale: false)
  })
}

test "an outage makes a sheet stale until it's over" {
  with_two_matches(() => {
    begin_outage()
    expect get("/matches/derby").body == first_derby(stale: true)
    end_outage()
    expect get("/matches/derby").body == first_derby(stale: false)
  })
}

test "an unreadable event doesn't make a sheet stale" {
  with_two_matches(() => {
    Peers.publish([play("goal", 10).finish()])
    expect becomes_true(2s, () => get("/feed").json_at("unreadable") == "[3]")
    expect get("/matches/derby").body == first_derby(stale: false)
  })
}

test "a sheet is stale while only the check for dropped events fails, and its numbers still move" {
  with_two_matches(() => {
    Peers.pause("events", 503, until: from_now(1h))
    expect becomes_true(35s, has_failure)
    Peers.publish([pass(12, "bo")])
    expect becomes_true(2s, () => get("/feed").int_at("applied_through") == 3)
    expect get("/matches/derby").body == sheet_json("derby", 3, "bo", [1, 0, 0, 1, 12], stale: true)
  })
}
