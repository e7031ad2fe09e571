// Watches the real server while its disk won't take the provider's events.
import sim
import server/scenarios { DiskFault, Peers, becomes_true, consistently, set_disk_fault, wait }
import ./fake_provider { FakeProvider, pass }
import ./scene {
  applied_through, catches_up, failing_calls, failures, from_now, get, is_stale, open_stream,
  passes, stat, with_feed, with_server,
}

with scenarios, Peers = FakeProvider.new()

test "events that couldn't be saved are read again" {
  with_server(() => {
    set_disk_fault(:full)
    Peers.publish([pass(1, "ann")])
    expect consistently(5s, () => applied_through() == 0)
    set_disk_fault(:ok)
    expect catches_up(1, 16s)
  })
}

fn says_it_cant_save() -> Bool { failing_calls().last() == "save" and is_stale() }

test "while the disk refuses events, the feed says so, sheets are stale and streams are told" {
  with_feed(passes(1), () => {
    stream = open_stream()
    expect stream.next(1s).header("event") == "changed"
    first_sheet = get("/matches/derby?at=1").body

    set_disk_fault(each(:full, :error))
    Peers.publish(passes(300))
    expect stream.next(10s).header("event") == "changed"
    expect failing_calls() == ["save"] and is_stale()
    expect get("/matches/derby").int_at("revision") == 1 and stat(0, "passes") == 1
    expect get("/matches/derby?at=1").body == first_sheet
    expect get("/healthz").status() == 200

    since = failures("since")
    wait(30s)
    expect failures("since") == since

    set_disk_fault(:ok)
    expect catches_up(301, 1m) and stat(0, "passes") == 301
    expect failing_calls().is_empty() and not is_stale()
  })
}

test "dropped events that can't be saved show until they are, though live pages are empty" {
  with_feed(passes(1), () => {
    set_disk_fault(each(:full, :error))
    Peers.drop_from_live(List.filled_by(300, i => i + 2))
    Peers.publish(passes(300))
    expect becomes_true(30s, () => not Peers.ranges_asked.is_empty())
    expect becomes_true(10s, says_it_cant_save)
    expect consistently(70s, says_it_cant_save)

    set_disk_fault(:ok)
    expect becomes_true(1m, () => not says_it_cant_save())
    expect stat(0, "passes") == 301 and failing_calls().is_empty() and not is_stale()
  })
}

test "a disk that hangs shows as one that refuses does" {
  with_feed(passes(1), () => {
    set_disk_fault(:slow(40s))
    Peers.publish(passes(300))
    expect becomes_true(10s, says_it_cant_save)
    expect failures("reason") == ["saving is taking too long"]

    set_disk_fault(:ok)
    expect catches_up(301, 1m) and failing_calls().is_empty()
  })
}

// What the provider does next.
type Step =
  | publishes
  | publishes_but_drops
  | opens_a_gap
  | stops_withholding
  | repeats_the_first
  | breaks_down
  | mends

table Drive | fault: DiskFault {
  full      | :full
  broken    | :error
  working   | :ok
}

type Seconds = Int where 5 <= it <= 40
type Steps = List<(Step, Drive, Seconds)> where 2 <= it.size <= 8

fn sent_by(time: Moment) -> Int { Peers.first_sent.count((_, sent_at) => sent_at <= time) }

// This goes by the provider's own record of what it has sent.
fn expect_unsaved_events_to_show() {
  status = get("/feed")
  saved = status.int_at("applied_through") + status.int_at("held")
  if saved < sent_by(from_now(0s) - 10s) { expect says_it_cant_save() }
  if saved == Peers.first_sent.size { expect not failing_calls().has("save") }
}

test "whatever the disk does, the feed has a save failure just while a sent event isn't saved" (
  steps: Steps,
) {
  with_feed(passes(1), () => {
    // The status has to be read at one moment, and not at the very moment of a call.
    sim.set_max_delay(0ms)
    wait(125ms)
    var published = 1
    for (step, drive, seconds) in steps {
      set_disk_fault(drive.fault, optional: true)
      match step {
        :publishes => {}
        :publishes_but_drops => Peers.drop_from_live([published + 1, published + 2])
        :opens_a_gap => Peers.withhold(published + 1)
        :stops_withholding => Peers.stop_withholding()
        :repeats_the_first => Peers.keep_sending(1, passes(1)[0])
        :breaks_down => Peers.break_down(:unavailable)
        :mends => Peers.mend()
      }

      if step is :publishes | :publishes_but_drops | :opens_a_gap {
        Peers.publish(passes(2))
        published += 2
      }

      for _ in 0..4 {
        wait(250ms * seconds)
        expect_unsaved_events_to_show()
      }
    }

    set_disk_fault(:ok)
    Peers.mend()
    Peers.stop_withholding()
    expect becomes_true(2m, () => stat(0, "passes") == published and not is_stale())
  })
}
