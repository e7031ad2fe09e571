// Starts the real server, and takes it through crashes. Its other tests are in scenes/, by subject.
import server/scenarios { Peers, checkpoint, power_loss, set_peer, start, wait }
import ./scenes/fake_provider { FakeProvider, goal, pass, retraction }
import ./scenes/scene { applied_through, catches_up, get, with_server }

with scenarios, Peers = FakeProvider.new()

test "a new server has applied nothing" {
  with_server(() => {
    expect get("/feed").body
      == `{"applied_through":0,"held":0,"gap":null,"unreadable":[],"failures":[]}`
  })
}

test "the live feed is followed, and its position survives a power loss" {
  with_server(() => {
    Peers.publish([pass(1, "ann"), pass(2, "bo")])
    expect catches_up(2)

    set_peer("provider", :down)
    power_loss()
    start([])
    expect applied_through() == 2

    Peers.publish([pass(3, "ann")])
    set_peer("provider", :ok)
    expect catches_up(3, 10s)
  })
}

test "the provider's token goes to the provider, and not to the log" {
  with_server(() => {
    scenarios.kill()
    since = checkpoint()
    start(["FEED_TOKEN=a-token-for-the-feed"])
    set_peer("provider", :status(401))
    wait(2s)
    expect since.places_reached("a-token-for-the-feed") == [:peer("provider")]
  })
}

// The live feed and the refetch both write to the ledger here, in many orders, among crashes, disk
// faults and lost replies.
test "whatever fails, the corrected statistics come out the same" {
  with_server(() => {
    Peers.drop_from_live([1, 4])
    Peers.keep_sending(2, pass(8, "al"))
    simulate(() => {
      Peers.publish([pass(7, "al"), pass(8, "al"), goal(9, "bo", "al")])
      wait(600ms)
      Peers.publish([retraction(3), goal(9, "cy", "al")])
      wait(600ms)
    })

    expect catches_up(5, 1m)
    expect get("/matches/derby").json_at("players")
      == "["
        + [
          `{"player":"al","goals":0,"assists":1,"shots":0,"passes":2,"minutes":9}`,
          `{"player":"cy","goals":1,"assists":0,"shots":0,"passes":0,"minutes":9}`,
        ].join(",")
        + "]"
  })
}

fn has_data_folder() -> Bool {
  scenarios.main_host().edit_disk(disk => disk.is_folder("events"))
}

test "without FEED_URL, the server says so and stops before it makes a data folder" {
  // A scene makes the usual folder itself.
  scenarios.run(main, autostart: false, settings: ["DATA=events"], () => {
    ended = scenarios.run_command("")
    expect ended.exit_code == 2 and ended.stderr.contains("FEED_URL")
    expect not has_data_folder()

    start(["FEED_URL={scenarios.peer_address("provider")}"])
    expect has_data_folder()
  })
}
