import ./calls { CallFailures, Calls }
import ./unsaved { Unsaved, UnsavedEvents }

with Calls = CallFailures.new(), Unsaved = UnsavedEvents.new(), Flips = FlipCount.new()

test "looks that overlap count one flip once, whichever ends first" {
  (slow, first, second) = (Look.begin(), Look.begin(), Look.begin())
  expect first.end(is_stale: true) == 1 and second.end(is_stale: true) == 1
  expect slow.end(is_stale: false) == 0 and Flips.count() == 1
}

test "a look that ends late doesn't take the count back" {
  late = Look.begin()
  expect Look.begin().end(is_stale: true) == 1 and Look.begin().end(is_stale: false) == 2
  expect late.end(is_stale: true) == 1 and Flips.count() == 2
}
