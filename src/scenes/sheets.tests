// Reads current sheets from the real server, through repeats and corrections.
import server/scenarios { Peers, power_loss, set_peer, start, wait }
import ./fake_provider { FakeProvider, foul, full_time, pass, retraction, substitution }
import ./scene { catches_up, get, passes, stat, with_server }

with scenarios, Peers = FakeProvider.new()

test "an event that keeps arriving is counted once, whatever it says the next time" {
  with_server(() => {
    Peers.publish(passes(2))
    expect catches_up(2)
    Peers.keep_sending(1, pass(1, "ann"))
    Peers.keep_sending(2, pass(1, "al"))
    wait(5s)
    expect get("/matches/derby").int_at("players.size") == 1
    expect stat(0, "passes") == 2
  })
}

fn served_minutes() -> List<Text> {
  sheet = get("/matches/derby")
  List.filled_by(sheet.int_at("players.size"), index => {
    "{sheet.text_at("players.{index}.player")} {sheet.int_at("players.{index}.minutes")}"
  })
}

test "a substitution splits the minutes, until it's retracted and corrected" {
  with_server(() => {
    Peers.publish([pass(5, "al"), substitution(60, off: "al", on: "bo"), full_time(94)])
    expect catches_up(3)
    expect served_minutes() == ["al 60", "bo 34"]

    Peers.publish([retraction(2)])
    expect catches_up(4)
    expect served_minutes() == ["al 94"]

    Peers.publish([substitution(71, off: "al", on: "cy")])
    expect catches_up(5)
    expect served_minutes() == ["al 71", "cy 23"]
  })
}

test "a sending off ends a starter's or a substitute's minutes, until it's retracted" {
  with_server(() => {
    Peers.publish([
      foul(20, "al", sent_off: false),
      foul(35, "al", sent_off: true),
      substitution(60, off: "bo", on: "cy"),
      foul(80, "cy", sent_off: true),
      full_time(94),
    ])

    expect catches_up(5)
    expect served_minutes() == ["al 35", "bo 60", "cy 20"]

    Peers.publish([retraction(2)])
    expect catches_up(6)
    expect served_minutes() == ["al 94", "bo 60", "cy 20"]

    Peers.publish([retraction(4)])
    expect catches_up(7)
    expect served_minutes() == ["al 94", "bo 60", "cy 34"]
  })
}

// Minutes come from indexes, which aren't saved, and are built again at each start.
test "corrected minutes are the same after a power loss" {
  with_server(() => {
    Peers.publish([
      foul(35, "al", sent_off: true),
      substitution(50, off: "bo", on: "cy"),
      substitution(60, off: "bo", on: "cy"),
      foul(75, "al", sent_off: true),
      full_time(94),
      full_time(940),
    ])

    Peers.publish([retraction(1), retraction(2), retraction(6)])
    expect catches_up(9)
    expect served_minutes() == ["al 75", "bo 60", "cy 34"]

    set_peer("provider", :down)
    power_loss()
    start([])
    wait(1s)
    expect served_minutes() == ["al 75", "bo 60", "cy 34"]
  })
}
