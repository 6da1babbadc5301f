test "the last change needs the timeout, and each one before it the restart time" {
  window = Window { until: Moment.epoch(), timeout: 10m, restart_time: 3m }
  (left, room) = each((-1h, 0), (10m - 1us, 0), (10m, 1), (13m - 1us, 1), (13m, 2), (22m, 5))
  expect window.room_at(window.until - left) == room
}

test "a window of the minutes that are given is long enough, and one less isn't" (
  changes: u16,
  timeout_ms: u32,
  restart_ms: u16,
) {
  window = Window {
    until: Moment.epoch(),
    timeout: Duration.from_ms(Int(timeout_ms) + 1),
    restart_time: Duration.from_ms(Int(restart_ms) + 1),
  }

  start = window.until - 1m * window.minutes_for(Int(changes) + 1)
  expect window.room_at(start) > changes and window.room_at(start + 1m) <= changes
}
