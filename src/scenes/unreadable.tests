// Sends the real server events that make no sense.
import server/scenarios { Peers, checkpoint, wait }
import ./fake_provider { FakeProvider, goal, pass, play, retraction, substitution }
import ./scene { catches_up, get, is_stale, with_feed, with_server }

with scenarios, Peers = FakeProvider.new()

test "an unreadable event holds nothing up, and is reported until it's retracted" {
  with_server(() => {
    since = checkpoint()
    Peers.publish([goal(9, "", "al"), pass(10, "al")])
    expect catches_up(2)
    expect get("/feed").json_at("unreadable") == "[1]"
    expect since.was_logged(`event 1 can't be read: "scorer": must have 1 to 200 bytes`)

    Peers.publish([retraction(1)])
    expect catches_up(3)
    expect get("/feed").json_at("unreadable") == "[]"
  })
}

test "an empty assist or substitute means none, but an empty scorer is unreadable" {
  with_server(() => {
    Peers.publish([goal(9, "bo", ""), substitution(60, off: "bo", on: ""), goal(70, "", "al")])
    expect catches_up(3)
    expect get("/matches/derby").body
      == `{"match":"derby","revision":2,"elapsed":60,"players":[`
        + `{"player":"bo","goals":1,"assists":0,"shots":0,"passes":0,"minutes":60}],"stale":false}`

    expect get("/feed").json_at("unreadable") == "[3]"
  })
}

test "an unreadable event is logged once, though a gap has it sent at every poll" {
  with_server(() => {
    since = checkpoint()
    Peers.withhold(1)
    Peers.publish([pass(8, "al"), goal(9, "", "al")])
    wait(10s)
    expect since.log_lines().count(line => line.contains("event 2 can't be read")) == 1
  })
}

test "bad events that keep coming add at most a line to the log for each page" {
  with_server(() => {
    // They have no usable number, or are applied, or are held.
    first = each(-100, 1, 2)
    bad = each(goal(9, "", "al"), retraction(1_000), `{"type":7}`)
    for seq in first..first + 50 { Peers.keep_sending(seq, bad) }
    wait(2s)

    since = checkpoint()
    wait(3s)
    expect since.log_lines().size <= since.outgoing_calls("GET").size
  })
}

fn list_down(from: Int, to: Int) -> Text {
  "[{List.filled_by(from - to + 1, i => "{from - i}").join(",")}]"
}

test "the last 100 unreadable events are listed, so retracting one brings an earlier one back" {
  with_feed(List.filled(101, play("goal", 9, "m").finish()), () => {
    expect get("/feed").json_at("unreadable") == list_down(from: 101, to: 2)
    expect get("/matches/m").status() == 404

    Peers.publish([retraction(101)])
    expect catches_up(102)
    expect get("/feed").json_at("unreadable") == list_down(from: 100, to: 1)
  })
}

fn goal_by(scorer: Str) -> Text { play("goal", 9, "m").put("scorer", scorer).finish() }

fn scorer_line(player: Str) -> Text {
  `{"player":"` + player + `","goals":1,"assists":0,"shots":0,"passes":0,"minutes":9}`
}

test "an unreadable retraction leaves its event counted, until a proper one comes" {
  with_feed([goal_by("bo"), `{"type":"retraction","retracts":"1"}`, goal_by("cy")], () => {
    expect get("/matches/m").json_at("players") == "[{scorer_line("bo")},{scorer_line("cy")}]"
    expect not is_stale("m") and get("/feed").json_at("unreadable") == "[2]"

    Peers.publish([retraction(1)])
    expect catches_up(4)
    expect get("/matches/m").json_at("players") == "[{scorer_line("cy")}]"
    expect get("/feed").json_at("unreadable") == "[2]"
  })
}
