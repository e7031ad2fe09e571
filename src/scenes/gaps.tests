// Watches the real server ask for gaps, and count nothing past one.
import server/scenarios { Peers, becomes_true, consistently, power_loss, start, wait }
import ./fake_provider { FakeProvider, goal, pass, retraction }
import ./scene { catches_up, get, passes, stat, with_server }

with scenarios, Peers = FakeProvider.new()

test "each gap is asked for once, and what follows the last event every 30 seconds" {
  with_server(() => {
    Peers.drop_from_live([1, 3, 4])
    Peers.publish(passes(6))
    expect catches_up(6)
    wait(70s)
    expect Peers.ranges_asked == [(1, 1), (3, 4), (7, 506), (7, 506)]
  })
}

test "a gap that's longer than a page is asked for a page at a time" {
  with_server(() => {
    Peers.drop_from_live(List.filled_by(600, i => i + 1))
    Peers.publish(passes(601))
    expect catches_up(601, 5s)
    expect Peers.ranges_asked == [(1, 500), (501, 600)]
  })
}

test "a gap that the provider can't fill is asked for until it can, even days later" {
  with_server(() => {
    Peers.withhold(2)
    Peers.publish(passes(4))
    wait(5s)
    status = `{"applied_through":1,"held":2,"gap":{"from":2,"to":2},"unreadable":[],"failures":[]}`
    expect get("/feed").body == status

    expect stat(0, "passes") == 1

    power_loss()
    scenarios.move_clock(scenarios.day * 7)
    start([])
    wait(1m)
    expect get("/feed").body == status

    Peers.stop_withholding()
    expect catches_up(4, 15s)
    expect stat(0, "passes") == 4
  })
}

test "the next gap is asked for, though the live feed has gone quiet and the power has failed" {
  with_server(() => {
    for seq in [1, 3] { Peers.withhold(seq) }
    Peers.publish(passes(4))
    expect becomes_true(2s, () => get("/feed").int_at("held") == 2)

    Peers.drop_from_live([2, 4])
    power_loss()
    start([])
    Peers.stop_withholding()
    expect catches_up(4, 15s)
    expect Peers.ranges_asked.last() == (3, 3)
  })
}

test "a correction waits for a retraction that went missing, so the goal is never counted twice" {
  with_server(() => {
    Peers.withhold(2)
    Peers.publish([goal(9, "bo", "al"), retraction(1), goal(9, "cy", "al")])
    expect catches_up(1)
    expect consistently(5s, () => stat(0, "assists") == 1 and stat(1, "goals") == 1)
    expect get("/matches/derby").text_at("players.1.player") == "bo"

    Peers.stop_withholding()
    expect catches_up(3, 15s)
    expect stat(0, "assists") == 1 and stat(1, "goals") == 1
    expect get("/matches/derby").text_at("players.1.player") == "cy"
  })
}

test "a wildly wrong number doesn't hide the events that follow it" {
  with_server(() => {
    Peers.keep_sending(1_000_000_000, pass(1, "ann"))
    wait(2s)
    Peers.publish([pass(1, "ann"), pass(2, "bo")])
    expect catches_up(2)
    expect get("/feed").int_at("held") == 1
  })
}
