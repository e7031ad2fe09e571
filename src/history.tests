// Asks the real server for history.
import json
import server/scenarios { Peers, Reply, anonymous, becomes_true, peer_address }
import ./fake_provider { FakeProvider, full_time, goal, play, retraction, substitution }
import ./main
import ./sheet { Line, Sheet }

with scenarios, Peers = FakeProvider.new()

fn get(path: Str) -> Reply { anonymous().get(path) }

fn catches_up(seq: Int) -> Bool {
  becomes_true(15s, () => get("/feed").int_at("applied_through") == seq)
}

fn with_feed(events: [Text], scene: fn()) {
  scenarios.run(main.main, settings: ["FEED_URL={peer_address("provider")}"], () => {
    Peers.publish(events)
    expect catches_up(events.size)
    scene()
  })
}

fn pass_in(match_id: Str, minute: Int, player: Str) -> Text {
  play("pass", minute, match_id).put("player", player).finish()
}

// The provider corrects a scorer and the final whistle, and sends a pass again as it was.
fn corrected_derby() -> List<Text> {
  [
    play("lineup", 0).put("player", "al").finish(),
    goal(23, "bo", "al"),
    substitution(60, off: "al", on: "cy"),
    full_time(90),
    pass_in("cup", 5, "bo"),
    retraction(2),
    play("goal", 23).put("scorer", "al").finish(),
    retraction(4),
    full_time(94),
    retraction(5),
    pass_in("cup", 5, "bo"),
    retraction(2),
    retraction(6),
  ]
}

fn Line.brief(self) -> Text {
  "{@player} ({@goals},{@assists},{@shots},{@passes},{@minutes})"
}

// A sheet's revision, its elapsed time and its lines.
fn sheet(path: Str) -> (Int, Int, Text) {
  shown = json.decode<Sheet>(get(path).body)
  (shown.revision, shown.elapsed, shown.players.map(it => it.brief()).join(" "))
}

test "an earlier sheet is as it stood then" {
  with_feed(corrected_derby(), () => {
    expect sheet("/matches/derby?at=5")
      == (4, 90, "al (0,1,0,0,60) bo (1,0,0,0,90) cy (0,0,0,0,30)")
    expect sheet("/matches/derby?at=8") == (8, 60, "al (1,0,0,0,60) cy (0,0,0,0,0)")
    expect sheet("/matches/derby?at=13") == (9, 94, "al (1,0,0,0,60) cy (0,0,0,0,34)")
    expect get("/matches/derby").body == get("/matches/derby?at=13").body
    expect sheet("/matches/cup?at=10") == (10, 0, "")
    expect get("/matches/cup?at=4").status() == 404
    expect get("/matches/derby?at=0").status() == 404
  })
}

const not_points: List<Text> = ["-1", "-0", "soon", "", "5.0", "1e1", "%2B5", "+5", "5%20", "0x5"]
const points_to_come: List<Text> = ["14", "9007199254740992", "123456789012345678901234567890"]

test "a sheet's point has to be a whole number that's been reached, whatever the match" {
  with_feed(corrected_derby(), () => {
    for id in ["derby", "nowhere", "x".repeat(201)] {
      for at in not_points { expect get("/matches/{id}?at={at}").status() == 400 }
      for at in points_to_come { expect get("/matches/{id}?at={at}").status() == 409 }
      expect get("/matches/{id}?at=13").status() == if id == "derby" { 200 } else { 404 }
    }

    expect sheet("/matches/derby?at={"0".repeat(30)}5") == sheet("/matches/derby?at=5")
    expect sheet("/matches/derby?since=soon") == sheet("/matches/derby")
  })
}
