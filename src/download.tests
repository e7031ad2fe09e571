test "each way that a call can end has its own fault, and an error status comes first" {
  expect fault_if_unread(:timed_out) == :too_slow
  expect fault_if_unread(:truncated(200, each(:timed_out, :stalled))) == :too_slow
  expect fault_if_unread(:truncated(200, :ended_early)) == :cut_off
  expect fault_if_unread(:truncated(503, :ended_early)) == :status(503)
  expect fault_if_unread(:not_sent(:timed_out)) == :no_connection
}

test "a 2xx whose body isn't whole is a miss, though bodies may be truncated" {
  sent: web.SendResult = each(
    :too_large(200, :body),
    :truncated(200, each(:ended_early, :stalled, :timed_out)),
    :canceled(200),
  )

  expect Miss(web.Request { truncate_body: true }, sent).problem.wait() == 0s
}
