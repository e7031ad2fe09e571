// Lists the real server's matches, and fetches them by odd ids.
import json
import server/scenarios { Peers }
import ./fake_provider { FakeProvider, pass, pass_in, retraction }
import ./scene { catches_up, get, with_feed, with_server }

with scenarios, Peers = FakeProvider.new()

test "a match is listed and found once it has an event, even with a slash in its id" {
  with_server(() => {
    expect get("/matches/cup%2F1").status() == 404
    Peers.publish([pass(1, "ann"), pass(1, "bo").replace("derby", "cup/1")])
    expect catches_up(2)
    expect get("/matches").body == `{"matches":["cup/1","derby"],"next":null}`
    expect get("/matches/cup%2F1").text_at("players.0.player") == "bo"
  })
}

test "a long list of matches comes in pages" {
  with_server(() => {
    Peers.publish(List.filled_by(201, i => pass(1, "ann").replace("derby", i.zero_pad(3))))
    expect catches_up(201)
    next = get("/matches").text_at("next")
    expect get("/matches?from={next}").body == `{"matches":["200"],"next":null}`
  })
}

fn sheet_status(match_id: Str) -> Int { get("/matches/{match_id.percent_encode()}").status() }

test "an event is unreadable if its match's id couldn't be asked for" {
  with_server(() => {
    Peers.publish(["..", "a/./b", "a\nb", "a..b", "2026/27/1"].map(id => pass_in(id, 1, "al")))
    expect catches_up(5)
    expect get("/feed").json_at("unreadable") == "[3,2,1]"
    expect get("/matches").json_at("matches") == `["2026/27/1","a..b"]`
    expect sheet_status("2026/27/1") == 200 and sheet_status("a..b") == 200
  })
}

// What a path might make something of.
const id_pieces: List<Text> = [".", "..", "/", `\`, ";", "%2e", " ", "a", "\n", "\u{7f}"]

test "a match is listed and can be fetched, unless the routes would refuse its id" {
  with_server(() => {
    first = each(id_pieces)
    ends = id_pieces.flat_map(second => id_pieces.map(third => second + third))
    var ids = (id_pieces + ends).map(end => first + end)
    ids.push(first)
    Peers.publish(ids.map(id => pass_in(id, 1, "al")))
    expect catches_up(ids.size)
    listed = json.decode<List<Text>>(get("/matches").json_at("matches"))
    for id in ids {
      expect (id, sheet_status(id)) == (id, if listed.has(id) { 200 } else { 400 })
    }
  })
}

test "a match is still listed and found once its only event is retracted" {
  with_feed([pass_in("m", 7, "al"), retraction(1)], () => {
    expect get("/matches").json_at("matches") == `["m"]`
    expect get("/matches/m").body
      == `{"match":"m","revision":2,"elapsed":0,"players":[],"stale":false}`
  })
}
