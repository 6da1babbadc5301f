test "the last change needs the timeout, and each one before it the restart time" {
  timing = Timing { until: Moment.epoch(), timeout: 10m, restart_time: 3m, settle: 0s }
  (left, room) = each((-1h, 0), (10m - 1us, 0), (10m, 1), (13m - 1us, 1), (13m, 2), (22m, 5))
  expect timing.room_at(Moment.epoch() - left) == room
}

test "each change but the last also needs its time to settle" {
  timing = Timing { until: Moment.epoch(), timeout: 10m, restart_time: 3m, settle: 30s }
  (left, room) = each((10m - 1us, 0), (10m, 1), (13m + 30s - 1us, 1), (13m + 30s, 2), (24m, 5))
  expect timing.room_at(Moment.epoch() - left) == room
}

test "a window of the minutes that are given is long enough, and one less isn't" (
  changes: u16,
  timeout_ms: u32,
  restart_ms: u16,
  settle_ms: u16,
) {
  timing = Timing {
    until: Moment.epoch(),
    timeout: Duration.from_ms(Int(timeout_ms) + 1),
    restart_time: Duration.from_ms(Int(restart_ms) + 1),
    settle: Duration.from_ms(Int(settle_ms)),
  }

  start = Moment.epoch() - 1m * timing.minutes_for(Int(changes) + 1)
  expect timing.room_at(start) > changes and timing.room_at(start + 1m) <= changes
}
