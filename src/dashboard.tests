// Sends generated feeds through the real server, and compares what an open dashboard ends up
// showing with the fresh count.
import json
import server/scenarios {
  OpenStream, Peers, anonymous, becomes_true, peer_address, power_loss, start,
}
import ./fake_provider { FakeProvider, play, retraction }
import ./fresh_count { Deed, Fixture, Happening, Player, Time, expect_fresh_count, unretracted }
import ./main
import ./sheet { Sheet }

fn Happening.json(self) -> Text {
  match self {
    :play(fixture, minute, deed, first, second) => {
      kind = if deed is :red_card { "foul" } else { deed.name }
      event = play(kind, minute, fixture.name)
      whole = match deed {
        :pass | :shot | :foul | :lineup | :corner | :other => event.put("player", first.name)
        :red_card => event.put("player", first.name).put("sent_off", true)
        :goal => event.put("scorer", first.name).put("assist", second?.name)
        :substitution => event.put("off", first.name).put("on", second?.name)
      }

      whole.finish()
    }
    :retraction(target) => retraction(target)
    :unreadable => `{"type":"goal"}`
  }
}

// A dashboard only reads its sheet when it's told to.
type Dashboard { fixture: Fixture, stream: OpenStream, sheet: Sheet? = none }

fn Dashboard.new(fixture: Fixture) -> Dashboard {
  Dashboard { fixture, stream: anonymous().stream("/matches/{fixture.name}/live") }
}

fn Dashboard.follow(edit self) {
  if @stream.read_for(2s).is_empty() { return }
  reply = anonymous().get("/matches/{@fixture.name}")
  @sheet = if reply.status() == 404 { none } else { json.decode<Sheet>(reply.body) }
}

fn expect_up_to_date(edit dashboards: [Dashboard], published: Map<Int, Happening>, time: Duration) {
  expect becomes_true(time, () => {
    anonymous().get("/feed").int_at("applied_through") == published.size
  })

  for edit dashboard in dashboards {
    dashboard.follow()
    facts = unretracted(published, dashboard.fixture)
    if dashboard.sheet is some(sheet) {
      expect_fresh_count(sheet, facts)
    } else {
      expect facts.is_empty()
    }
  }
}

type Step =
  | play(Fixture, Time, Deed, Player, Player?)
  | correction(back: u8)  // It retracts the event this far back, which may be itself.
  | unreadable
  | drop_next  // The live feed leaves out the next event.
  | power_loss

type Steps = List<Step> where it.size <= 12

test "whatever the feed says, open dashboards end up showing a fresh count" (steps: Steps)
    with scenarios, Peers = FakeProvider.new() {
  scenarios.run(main.main, settings: ["FEED_URL={peer_address("provider")}"], () => {
    var dashboards = Fixture.all.map(it => Dashboard(it)), published = Map<Int, Happening>()
    var is_dropped = false
    for step in steps {
      seq = published.size + 1
      happening: Happening = match step {
        :play(fixture, minute, deed, first, second) => :play(fixture, minute, deed, first, second)
        :correction(back) => :retraction(seq - Int(back) % seq)
        :unreadable => :unreadable
        :drop_next => {
          Peers.drop_from_live([seq])
          is_dropped = true
          continue
        }
        :power_loss => {
          power_loss()
          start([])
          for edit dashboard in dashboards { dashboard = Dashboard(dashboard.fixture) }
          continue
        }
      }

      Peers.publish([happening.json()])
      published[seq] = happening

      // This leaves a gap for the next event to show, if there is one.
      if replace(edit is_dropped, false) { continue }

      expect_up_to_date(edit dashboards, published, time: 2s)
    }

    // However the feed ended, nothing is left out for long.
    expect_up_to_date(edit dashboards, published, time: 35s)
  })
}
