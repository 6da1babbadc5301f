test "the last change needs the timeout, and each one before it the restart time" {
  window = Window { until: Moment.epoch(), timeout: 10m, restart_time: 3m }
  (left, room) = each((-1h, 0), (10m - 1us, 0), (10m, 1), (13m - 1us, 1), (13m, 2), (22m, 5))
  expect window.room_at(window.until - left) == room
}
