// Watches the real server's warning that a sheet's numbers may be behind.
import json
import sim
import tasks
import server/scenarios { OpenStream, Peers, becomes_true, power_loss, start, wait }
import ./fake_provider { FakeProvider, Outage, pass, play }
import ./scene {
  Dashboard, applied_through, catches_up, from_now, get, is_stale, open_stream, with_feed,
}
import ../sheet { Line, Sheet }

with scenarios, Peers = FakeProvider.new()

fn has_gap() -> Bool { get("/feed").json_at("gap") != "null" }

fn has_failure() -> Bool { get("/feed").int_at("failures.size") > 0 }

fn in_cup(kind: Str, minute: Int) -> Text { play(kind, minute, "cup").put("player", "al").finish() }

fn with_two_matches(scene: fn()) {
  with_feed([play("goal", 9).put("scorer", "bo").finish(), in_cup("pass", 3)], scene)
}

// Event 3 is missing, and 4 waits for it. Neither is in the derby.
fn open_gap() {
  Peers.withhold(3)
  Peers.publish([in_cup("shot", 4), in_cup("pass", 5)])
  expect becomes_true(2s, has_gap)
}

fn fill_gap() {
  Peers.stop_withholding()
  expect becomes_true(15s, () => not has_gap())
}

fn begin_outage() {
  Peers.break_down(:unavailable)
  expect becomes_true(2s, has_failure)
}

fn end_outage() {
  Peers.mend()
  expect becomes_true(35s, () => not has_failure())
}

// The reply for a match with one player, whose line is (goals, assists, shots, passes, minutes).
fn sheet_json(match_id: Str, revision: Int, player: Str, line: [Int; 5], stale: Bool) -> Text {
  [goals, assists, shots, passes, minutes] = line
  players: List<Line> = [Line { player, goals, assists, shots, passes, minutes }]
  numbers = json.encode(Sheet { match_id, revision, elapsed: minutes, players })
  "{numbers.trim_suffix("}")},\"stale\":{stale}}"
}

// Opens a stream, and reads the event that it gets at once.
fn listen_to(match_id: Str) -> OpenStream {
  stream = open_stream(match_id)
  expect stream.next(1s).header("event") == "changed"
  stream
}

// What a stream is sent in the time that it has to announce a flip.
fn heard_on(stream: OpenStream) -> List<Text> { stream.read_for(20s).map(it => it.header("event")) }

fn first_derby(stale: Bool) -> Text { sheet_json("derby", 1, "bo", [1, 0, 0, 0, 9], stale) }

test "a sheet ends with its warning, which is off while the feed is well" {
  with_two_matches(() => {
    expect get("/matches/derby").body
      == `{"match":"derby","revision":1,"elapsed":9,"players":[`
        + `{"player":"bo","goals":1,"assists":0,"shots":0,"passes":0,"minutes":9}],"stale":false}`
  })
}

test "a gap makes every sheet stale until it's filled, even across a restart" {
  with_two_matches(() => {
    stream = listen_to("derby")
    open_gap()
    expect get("/matches/derby").status() == 200
    expect get("/matches/derby").body == first_derby(stale: true)
    expect get("/matches/cup").body == sheet_json("cup", 2, "al", [0, 0, 0, 1, 3], stale: true)
    expect get("/matches/nowhere").status() == 404
    expect heard_on(stream) == ["changed"]

    power_loss()
    start([])
    expect is_stale()
    reopened = listen_to("derby")

    fill_gap()
    expect get("/matches/derby").body == first_derby(stale: false)
    expect get("/matches/cup").body == sheet_json("cup", 4, "al", [0, 0, 1, 2, 5], stale: false)
    expect heard_on(reopened) == ["changed"]
  })
}

test "an outage makes a sheet stale until it's over" {
  with_two_matches(() => {
    stream = listen_to("derby")
    begin_outage()
    expect get("/matches/derby").body == first_derby(stale: true)
    expect heard_on(stream) == ["changed"]

    end_outage()
    expect get("/matches/derby").body == first_derby(stale: false)
    expect heard_on(stream) == ["changed"]
  })
}

test "an unreadable event doesn't make a sheet stale" {
  with_two_matches(() => {
    stream = listen_to("derby")
    Peers.publish([play("goal", 10).finish()])
    expect becomes_true(2s, () => get("/feed").json_at("unreadable") == "[3]")
    expect get("/matches/derby").body == first_derby(stale: false)
    expect heard_on(stream).is_empty()
  })
}

test "a sheet is stale while only the check for dropped events fails, and its numbers still move" {
  with_two_matches(() => {
    Peers.pause("events", 503, until: from_now(1h))
    expect becomes_true(35s, has_failure)
    Peers.publish([pass(12, "bo")])
    expect catches_up(3)
    expect get("/matches/derby").body == sheet_json("derby", 3, "bo", [1, 0, 0, 1, 12], stale: true)
  })
}

test "every stream is told of each flip, though nobody reads a sheet" {
  with_two_matches(() => {
    streams = ["derby", "cup", "nowhere"].map(id => listen_to(id))
    begin_outage()
    for stream in streams { expect heard_on(stream) == ["changed"] }
    end_outage()
    for stream in streams { expect heard_on(stream) == ["changed"] }
  })
}

test "a stream isn't told when only the cause of the warning changes" {
  with_two_matches(() => {
    stream = listen_to("derby")
    open_gap()
    expect heard_on(stream) == ["changed"]

    begin_outage()
    wait(1m)
    end_outage()
    Peers.pause("live", 429, until: from_now(1h))
    expect becomes_true(2s, has_failure)
    fill_gap()
    expect is_stale() and heard_on(stream).is_empty()
  })
}

test "a dashboard that read a warning is told that it's over, however briefly it was on" {
  with_two_matches(() => {
    // The warning lasts about half a second, so some of these put it between the stream's checks.
    wait(250ms * each(0..4))
    stream = listen_to("derby")
    wait(each(0s, 500ms))
    Peers.break_down(:unavailable)
    while not is_stale() { wait(10ms) }

    Peers.mend()
    _ = stream.read_for(1ms)
    expect not heard_on(stream).is_empty() and not is_stale()
    expect heard_on(stream).is_empty()
  })
}

// What happens to the feed next.
type Step =
  | plays_in_derby
  | plays_in_cup
  | unreadable
  | withholds_next
  | stops_withholding
  | breaks_down(Outage)
  | pauses_events
  | mends
  | power_loss

type Span = moment | seconds | half_a_minute
type Steps = List<(Step, Span)> where it.size <= 8

test "whatever the feed does, a sheet is stale just when /feed shows why, and dashboards keep up" (
  steps: Steps,
) {
  with_two_matches(() => {
    // A sheet and /feed have to be read at one moment, and not at the very moment of a call.
    sim.set_max_delay(0ms)
    wait(125ms)
    var dashboard = Dashboard(), published = 2
    for (step, span) in steps {
      match step {
        :plays_in_derby => Peers.publish([pass(10, "bo")])
        :plays_in_cup => Peers.publish([in_cup("pass", 10)])
        :unreadable => Peers.publish([play("goal", 10).finish()])
        :withholds_next => {
          Peers.withhold(published + 1)
          Peers.publish([in_cup("pass", 10), in_cup("pass", 10)])
          published += 2
        }
        :stops_withholding => Peers.stop_withholding()
        :breaks_down(outage) => Peers.break_down(outage)
        :pauses_events => Peers.pause("events", 503, until: from_now(35s))
        :mends => Peers.mend()
        :power_loss => {
          power_loss()
          start([])
          wait(125ms)
          dashboard = Dashboard()
        }
      }

      if step is :plays_in_derby | :plays_in_cup | :unreadable { published += 1 }
      _ = dashboard.follow(match span {
        :moment => 500ms
        :seconds => 3s
        :half_a_minute => 31s
      })

      expect is_stale() == (has_gap() or has_failure()) and is_stale("cup") == is_stale()
    }

    // By then, every pause is over and every call has been tried again.
    _ = dashboard.follow(2m)
    expect dashboard.shown == get("/matches/derby").body
    expect not dashboard.follow(20s)
  })
}

test "dashboards that read at once, while gaps and outages come and go, end up with no warning" {
  with_two_matches(() => {
    // server/updates ends a stream whose check was held up for 20 ms, and its dashboard then opens
    // another. That would hide a missed event, so this also runs with no such delays.
    has_delays = each(false, true)
    if not has_delays { sim.set_max_delay(1ms) }

    opened = List.filled_by(3, _ => Dashboard())
    simulate(only: [], () => {
      (_, dashboards) = tasks.all(
        () => for seq in [3, 5] {
          Peers.drop_from_live([seq])
          Peers.publish([in_cup("shot", 4), in_cup("pass", 5)])
          wait(500ms)
          Peers.break_down(:unavailable)
          wait(500ms)
          Peers.mend()
        },
        () => tasks.map_index(opened.size, index => {
          wait(400ms * index)
          var dashboard = copy opened[index]
          for _ in 0..20 { _ = dashboard.follow(250ms) }
          dashboard
        }),
      )

      expect becomes_true(35s, () => applied_through() == 6 and not has_failure())
      for dashboard in dashboards {
        var settled = copy dashboard
        _ = settled.follow(20s)
        if has_delays and settled.stream.next(1ms).end is :truncated {
          settled = Dashboard()
          _ = settled.follow(1s)
        }

        expect settled.shown == first_derby(stale: false)
      }
    })
  })
}
