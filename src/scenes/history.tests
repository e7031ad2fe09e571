// Asks the real server for history.
import json
import tasks
import server/scenarios { Peers, Reply, becomes_true, power_loss, start, wait }
import ./fake_provider {
  FakeProvider, foul, full_time, goal, pass_in, play, retraction, substitution,
}
import ./scene { catches_up, get, is_stale, with_feed }
import ../changes { MatchChange }
import ../sheet { Line, Sheet }

with scenarios, Peers = FakeProvider.new()

// The provider corrects a scorer and the final whistle, and sends a pass again as it was.
fn corrected_derby() -> List<Text> {
  [
    play("lineup", 0).put("player", "al").finish(),
    goal(23, "bo", "al"),
    substitution(60, off: "al", on: "cy"),
    full_time(90),
    pass_in("cup", 5, "bo"),
    retraction(2),
    play("goal", 23).put("scorer", "al").finish(),
    retraction(4),
    full_time(94),
    retraction(5),
    pass_in("cup", 5, "bo"),
    retraction(2),
    retraction(6),
  ]
}

fn Line.brief(self) -> Text {
  "{@player} ({@goals},{@assists},{@shots},{@passes},{@minutes})"
}

// A sheet's revision, its elapsed time and its lines.
fn sheet(path: Str) -> (Int, Int, Text) {
  shown = json.decode<Sheet>(get(path).body)
  (shown.revision, shown.elapsed, shown.players.map(it => it.brief()).join(" "))
}

test "an earlier sheet is as it stood then" {
  with_feed(corrected_derby(), () => {
    expect sheet("/matches/derby?at=5")
      == (4, 90, "al (0,1,0,0,60) bo (1,0,0,0,90) cy (0,0,0,0,30)")
    expect sheet("/matches/derby?at=8") == (8, 60, "al (1,0,0,0,60) cy (0,0,0,0,0)")
    expect sheet("/matches/derby?at=13") == (9, 94, "al (1,0,0,0,60) cy (0,0,0,0,34)")
    expect get("/matches/derby").body.replace(`,"stale":false`, "")
      == get("/matches/derby?at=13").body
    expect sheet("/matches/cup?at=10") == (10, 0, "")
    expect get("/matches/cup?at=4").status() == 404
    expect get("/matches/derby?at=0").status() == 404
  })
}

const not_points: List<Text> = ["-1", "-0", "soon", "", "5.0", "1e1", "%2B5", "+5", "5%20", "0x5"]
const points_to_come: List<Text> = ["14", "9007199254740992", "123456789012345678901234567890"]

test "a sheet's point has to be a whole number that's been reached, whatever the match" {
  with_feed(corrected_derby(), () => {
    for id in ["derby", "nowhere", "x".repeat(201)] {
      for at in not_points { expect get("/matches/{id}?at={at}").status() == 400 }
      for at in points_to_come { expect get("/matches/{id}?at={at}").status() == 409 }
      expect get("/matches/{id}?at=13").status() == if id == "derby" { 200 } else { 404 }
    }

    expect sheet("/matches/derby?at={"0".repeat(30)}5") == sheet("/matches/derby?at=5")
    expect sheet("/matches/derby?since=soon") == sheet("/matches/derby")
  })
}

// A reply's matches, with a text for each one's elapsed time and for each line.
fn changes(query: Str) -> List<Text> {
  json.decode<List<MatchChange>>(get("/changes?{query}").json_at("matches")).flat_map(it => {
    ["{it.match_id} {it.elapsed.before} to {it.elapsed.after}"] + it.players.map(
      line => "{line.before?.brief() else "null"} to {line.after?.brief() else "null"}"
    )
  })
}

test "the changes have the lines that differ, and no match that ends up as it was" {
  with_feed(corrected_derby(), () => {
    expect get("/changes?since=5").int_at("at") == 13
    expect changes("since=5") == [
      "derby 90 to 94",
      "al (0,1,0,0,60) to al (1,0,0,0,60)",
      "bo (1,0,0,0,90) to null",
      "cy (0,0,0,0,30) to cy (0,0,0,0,34)",
    ]

    expect get("/changes?since=4&at=5").body
      == `{"since":4,"at":5,"matches":[{"match":"cup","elapsed":{"before":0,"after":5},"players":[`
        + `{"player":"bo","before":null,"after":`
        + `{"player":"bo","goals":0,"assists":0,"shots":0,"passes":1,"minutes":5}}]}],"next":null}`

    expect changes("since=9").is_empty() and changes("since=13").is_empty()
    expect get("/changes").body == get("/changes?since=0&at=13").body
  })
}

test "a new server has no changes" {
  with_feed([], () => {
    expect get("/changes").body == `{"since":0,"at":0,"matches":[],"next":null}`
  })
}

test "a span is refused for a bad point, then for one that's to come, and then for its order" {
  with_feed(corrected_derby(), () => {
    path = each("/changes", "/matches/derby/events", "/matches/nowhere/events")
    for (name, other) in [("since", "at"), ("at", "since")] {
      for point in not_points {
        expect get("{path}?{name}={point}").status() == 400
        expect get("{path}?{name}={point}&{other}=14").status() == 400
      }

      for point in points_to_come {
        expect get("{path}?{name}={point}").status() == 409
        expect get("{path}?{name}={point}&{other}=5").status() == 409
      }
    }

    expect get("{path}?since=6&at=5").status() == 400
  })
}

fn ids_in(reply: Reply) -> List<Text> {
  List.filled_by(reply.int_at("matches.size"), index => reply.text_at("matches.{index}.match"))
}

test "changes come 50 matches to a page, which stays as it is whatever arrives" {
  ids = List.filled_by(100, n => "m&{(n * 2).zero_pad(3)}")
  with_feed(ids.reversed().map(id => pass_in(id, 1, "al")), () => {
    first = get("/changes")
    expect ids_in(first) == ids[..50] and first.int_at("at") == 100

    // The first, last and middle matches lose their pass, and new ones come around them.
    Peers.publish([1, 50, 51, 100].map(seq => retraction(seq)))
    Peers.publish(["a", "m&099", "m&101", "z"].map(id => pass_in(id, 1, "al")))
    expect catches_up(108)

    last = get("/changes?at=100&from={first.text_at("next")}")
    expect ids_in(last) == ids[50..] and last.json_at("next") == "null"
    expect get("/changes?at=100").body == first.body
    expect get("/changes?at=100&from={each("", "nonsense")}").body == first.body
  })
}

data Listed is json.Json { seq: Int, retracted_by: Int? }

fn listed_in(reply: Reply) -> List<Listed> { json.decode<List<Listed>>(reply.json_at("events")) }

// The numbers of the events at a path, and of their retractions.
fn events(path: Str) -> List<Text> {
  listed_in(get(path))
    .map(it => if it.retracted_by is some(by) { "{it.seq} by {by}" } else { "{it.seq}" })
}

test "a match's events are those that were applied or retracted in the span" {
  with_feed(corrected_derby(), () => {
    path = "/matches/derby/events"
    expect events("{path}?since=5") == ["2 by 6", "4 by 8", "7", "9"]
    expect get("{path}?since=5").text_at("events.1.type") == "full_time"
    expect get("{path}?since=5").json_at("events.2.assist") == "null"
    expect events("{path}?since=5&player=al") == ["2 by 6", "7"]
    expect get("{path}?since=5&player=bo").body
      == `{"match":"derby","since":5,"at":13,"events":[`
        + `{"seq":2,"type":"goal","minute":23,"scorer":"bo","assist":"al","retracted_by":6}],"next":null}`

    for nobody in ["zed", "", "x".repeat(201)] {
      expect events("{path}?since=5&player={nobody}").is_empty()
    }

    expect events("{path}?at=5") == ["1", "2", "3", "4"]
    expect events("{path}?since=9").is_empty()
    expect events("/matches/cup/events?since=5") == ["5 by 10", "11"]
    expect get("/matches/nowhere/events").status() == 404
    expect get("/matches/cup/events?at=4").status() == 404
  })
}

test "a listed event has all of its type's fields, and no others" {
  feed = [
    play("lineup", 0).put("player", "al").finish(),
    play("pass", 1).put("player", "al").put("assist", "bo").finish(),
    play("shot", 2).put("player", "al").finish(),
    goal(3, "al", ""),
    play("foul", 4).put("player", "al").finish(),
    foul(5, "al", sent_off: true),
    substitution(6, off: "bo", on: "cy"),
    play("substitution", 7).put("off", "cy").finish(),
    play("corner", 80).put("player", "bo").finish(),
    play("x".repeat(201), 96).finish(),
  ]

  shown = [
    `{"seq":1,"type":"lineup","minute":0,"player":"al","retracted_by":null}`,
    `{"seq":2,"type":"pass","minute":1,"player":"al","retracted_by":null}`,
    `{"seq":3,"type":"shot","minute":2,"player":"al","retracted_by":null}`,
    `{"seq":4,"type":"goal","minute":3,"scorer":"al","assist":null,"retracted_by":null}`,
    `{"seq":5,"type":"foul","minute":4,"player":"al","sent_off":false,"retracted_by":null}`,
    `{"seq":6,"type":"foul","minute":5,"player":"al","sent_off":true,"retracted_by":null}`,
    `{"seq":7,"type":"substitution","minute":6,"off":"bo","on":"cy","retracted_by":null}`,
    `{"seq":8,"type":"substitution","minute":7,"off":"cy","on":null,"retracted_by":null}`,
    `{"seq":9,"type":"corner","minute":80,"retracted_by":null}`,
    `{"seq":10,"type":"other","minute":96,"retracted_by":null}`,
  ]

  with_feed(feed, () => {
    expect get("/matches/derby/events").json_at("events") == "[{shown.join(",")}]"
    expect events("/matches/derby/events?player=bo") == ["7"]
    expect get("/matches/derby").int_at("elapsed") == 96
  })
}

test "a match's events aren't taken for the sheet of one whose id ends as their path does" {
  with_feed(["a", "a/events", "events"].map(id => pass_in(id, 1, "al")), () => {
    expect events("/matches/a/events") == ["1"] and events("/matches/a%2Fevents/events") == ["2"]
    expect sheet("/matches/a%2Fevents?at=3").0 == 2 and sheet("/matches/events?at=3").0 == 3
  })
}

test "a held retraction is no part of history until its gap is filled" {
  with_feed(corrected_derby(), () => {
    Peers.withhold(14)
    Peers.publish([play("goal", 30).finish(), retraction(7)])
    expect becomes_true(2s, () => get("/feed").int_at("held") == 1)
    expect get("/matches/derby?at=15").status() == 409
    expect get("/changes?since=13").int_at("at") == 13 and changes("since=13").is_empty()
    expect events("/matches/derby/events?since=5") == ["2 by 6", "4 by 8", "7", "9"]

    Peers.stop_withholding()
    expect catches_up(15, 15s)
    expect get("/changes?since=13").int_at("at") == 15
    expect changes("since=13") == ["derby 94 to 94", "al (1,0,0,0,60) to al (0,0,0,0,60)"]
    expect events("/matches/derby/events?since=13") == ["7 by 15"]
  })
}

test "events come 500 to a page, and none shows a retraction that came after the first page" {
  with_feed(List.filled(1_000, pass_in("derby", 1, "al")), () => {
    first = get("/matches/derby/events")
    Peers.publish([retraction(1), retraction(501), retraction(1_000), pass_in("derby", 2, "al")])
    expect catches_up(1_004)

    last = get("/matches/derby/events?at=1000&from={first.text_at("next")}")
    expect listed_in(first).size == 500 and last.json_at("next") == "null"
    expect listed_in(first) + listed_in(last)
      == List.filled_by(1_000, index => Listed { seq: index + 1, retracted_by: none })
  })
}

// Requests for every kind of history, as it stood at one point.
fn history_at(at: Int) -> List<Text> {
  var paths = List<Text>()
  for id in ["derby", "cup"] { paths.push("/matches/{id}?at={at}") }
  for since in [0, 4, 5, 9, 13].filter(since => since <= at) {
    span = "since={since}&at={at}"
    paths.extend(["/changes?{span}", "/matches/derby/events?{span}", "/matches/cup/events?{span}"])
    for player in ["al", "bo", "zed"] { paths.push("/matches/derby/events?{span}&player={player}") }
  }

  paths
}

fn answers(paths: [Text]) -> List<(Int, Text)> {
  paths.map(path => {
    reply = get(path)
    (reply.status(), copy reply.body)
  })
}

test "history is the same after later corrections and a power loss" {
  with_feed(corrected_derby(), () => {
    paths = [0, 4, 5, 8, 10, 13].flat_map(at => history_at(at))
    first = answers(paths)

    Peers.publish(List.filled_by(13, index => retraction(index + 1)))
    Peers.publish([goal(99, "bo", "al"), pass_in("final", 1, "al")])
    expect catches_up(28)
    expect answers(paths) == first

    power_loss()
    start([])
    expect answers(paths) == first
  })
}

test "history is the same while the current sheet is stale" {
  with_feed(corrected_derby(), () => {
    paths = [5, 13].flat_map(at => history_at(at))
    first = answers(paths)
    expect first.all(((_, body)) => not body.contains("stale"))

    if each(true, false) {
      Peers.break_down(:unavailable)
    } else {
      Peers.keep_sending(15, full_time(95))
    }

    expect becomes_true(2s, () => is_stale())
    expect answers(paths) == first
  })
}

test "a page's next is the same after a restart, and still leads on" {
  matches = List.filled_by(50, n => pass_in("m{n}", 1, "al"))
  with_feed(matches + List.filled(501, pass_in("derby", 1, "al")), () => {
    path = each("/changes?at=551", "/matches/derby/events?at=551")
    paths: List<Text> = [path, "{path}&from={get(path).text_at("next")}"]
    first = answers(paths)
    expect first[0] != first[1]

    power_loss()
    start([])
    expect answers(paths) == first
  })
}

test "callers who read history as events arrive can each have their answer again" {
  with_feed(corrected_derby()[..4], () => {
    simulate(only: [], () => {
      (_, read) = tasks.all(
        () => for event in corrected_derby()[4..] {
          Peers.publish([event])
          wait(200ms)
        },
        () => tasks.map_index(6, index => {
          wait(500ms * index)
          path = if index % 2 == 0 { "/changes?since=2" } else { "/matches/derby/events?since=2" }
          (path, get(path))
        }),
      )

      expect catches_up(13)
      for (path, reply) in read {
        expect get("{path}&at={reply.int_at("at")}").body == reply.body
      }
    })
  })
}

test "a page of changes has its 50 matches, however large they are" {
  players = List.filled_by(80, n => n.zero_pad(200))
  with_feed(
    List.filled_by(50, n => players.map(id => pass_in("m{n}", 1, id))).flat_map(it => it),
    () => {
      page = get("/changes")
      expect page.int_at("matches.size") == 50 and page.json_at("next") == "null"
    },
  )
}
