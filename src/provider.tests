test "each way that a call can end has its own fault, and an error status comes first" {
  expect fault_if_unread(:timed_out) == :too_slow
  expect fault_if_unread(:truncated(200, each(:timed_out, :stalled))) == :too_slow
  expect fault_if_unread(:truncated(200, :ended_early)) == :cut_off
  expect fault_if_unread(:truncated(503, :ended_early)) == :status(503)
  expect fault_if_unread(:not_sent(:timed_out)) == :no_connection
}
