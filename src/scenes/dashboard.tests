// Watches the real server tell open dashboards of changes. On generated feeds, what they end up
// showing is compared with the fresh count.
import json
import server/scenarios { OpenStream, Peers, Reply, power_loss, start }
import ./fake_provider { FakeProvider, goal, pass, pass_in, play, retraction }
import ./scene { Dashboard, catches_up, get, open_stream, passes, with_server }
import ../fresh_count { Deed, Fixture, Happening, Player, Time, expect_fresh_count, unretracted }
import ../sheet { Sheet }

with scenarios, Peers = FakeProvider.new()

// Does what a dashboard does: waits to be told of a change, and then reads the sheet.
fn next_sheet(dashboard: OpenStream, time: Duration = 2s) -> Reply {
  expect dashboard.next(time).header("event") == "changed"
  get("/matches/derby")
}

test "open dashboards are told of each change to their match, and no other" {
  with_server(() => {
    dashboards = [open_stream(), open_stream()]
    for dashboard in dashboards { expect next_sheet(dashboard).status() == 404 }

    Peers.publish([goal(9, "bo", "al")])
    for dashboard in dashboards {
      expect next_sheet(dashboard).text_at("players.1.player") == "bo"
    }

    Peers.publish([retraction(1), goal(9, "cy", "al")])
    for dashboard in dashboards {
      expect next_sheet(dashboard).text_at("players.1.player") == "cy"
    }

    Peers.publish([pass(10, "di").replace("derby", "cup")])
    expect catches_up(4)
    for dashboard in dashboards { expect dashboard.read_for(2s).is_empty() }
  })
}

test "a dashboard is told of nothing past a gap until it's filled" {
  with_server(() => {
    Peers.publish(passes(1))
    expect catches_up(1)
    dashboard = open_stream()
    expect next_sheet(dashboard).int_at("players.0.passes") == 1

    Peers.withhold(2)
    Peers.publish(passes(2))
    warned = next_sheet(dashboard)
    expect warned.json_at("stale") == "true" and warned.int_at("players.0.passes") == 1
    expect dashboard.read_for(5s).is_empty()
    Peers.stop_withholding()
    expect next_sheet(dashboard, 15s).int_at("players.0.passes") == 3
  })
}

test "one address may have 100 streams open, and each is told of a change" {
  with_server(() => {
    streams = List.filled_by(100, _ => open_stream("m"))
    for stream in streams { expect stream.next(1s).header("event") == "changed" }
    expect open_stream("m").response.status() == 429 and get("/feed").status() == 200

    Peers.publish([pass_in("m", 1, "al")])
    for stream in streams { expect stream.next(2s).header("event") == "changed" }
  })
}

fn Happening.json(self) -> Text {
  match self {
    :play(fixture, minute, deed, first, second) => {
      kind = if deed is :red_card { "foul" } else { deed.name }
      event = play(kind, minute, fixture.name)
      whole = match deed {
        :pass | :shot | :foul | :lineup | :corner | :other => event.put("player", first.name)
        :red_card => event.put("player", first.name).put("sent_off", true)
        :goal => event.put("scorer", first.name).put("assist", second?.name)
        :substitution => event.put("off", first.name).put("on", second?.name)
      }

      whole.finish()
    }
    :retraction(target) => retraction(target)
    :unreadable => `{"type":"goal"}`
  }
}

// There's a dashboard for each fixture, in order.
fn expect_up_to_date(edit dashboards: [Dashboard], published: Map<Int, Happening>, time: Duration) {
  expect catches_up(published.size, time)
  for index, fixture in Fixture.all {
    _ = dashboards[index].follow(2s)
    facts = unretracted(published, fixture)
    if dashboards[index].shown is some(body) {
      expect_fresh_count(json.decode<Sheet>(body), facts)
    } else {
      expect facts.is_empty()
    }
  }
}

type Step =
  | play(Fixture, Time, Deed, Player, Player?)
  | correction(back: u8)  // It retracts the event this far back, which may be itself.
  | unreadable
  | drop_next  // The live feed leaves out the next event.
  | power_loss

type Steps = List<Step> where it.size <= 12

test "whatever the feed says, open dashboards end up showing a fresh count" (steps: Steps) {
  with_server(() => {
    var dashboards = Fixture.all.map(it => Dashboard(it.name)), published = Map<Int, Happening>()
    var is_dropped = false
    for step in steps {
      seq = published.size + 1
      happening: Happening = match step {
        :play(fixture, minute, deed, first, second) => :play(fixture, minute, deed, first, second)
        :correction(back) => :retraction(seq - Int(back) % seq)
        :unreadable => :unreadable
        :drop_next => {
          Peers.drop_from_live([seq])
          is_dropped = true
          continue
        }
        :power_loss => {
          power_loss()
          start([])
          for edit dashboard in dashboards { dashboard = Dashboard(dashboard.match_id) }
          continue
        }
      }

      Peers.publish([happening.json()])
      published[seq] = happening

      // This leaves a gap for the next event to show, if there is one.
      if replace(edit is_dropped, false) { continue }

      expect_up_to_date(edit dashboards, published, time: 2s)
    }

    // However the feed ended, nothing is left out for long.
    expect_up_to_date(edit dashboards, published, time: 35s)
  })
}
