// The maintenance window, and how many changes fit in what's left of it.

pub type Interval = Duration where it > 0s, "must be more than zero"

pub type Delay = Duration where it >= 0s, "can't be negative"

pub type Count = Int where it >= 1

// `restart_time` is how long a change usually takes, from its request until it's confirmed. The
// next request comes `settle` after that.
pub data Window { until: Moment, timeout: Interval, restart_time: Interval, settle: Delay }

// Every change but the last gets its usual time and then settles. The last gets the whole timeout.
pub spec fn Window.fits(self, changes: Int, now: Moment) -> Bool {
  (changes - 1) * (@restart_time.micros() + @settle.micros()) + @timeout.micros()
    <= @until.micros() - now.micros()
}

// Returns the window with this much more time allowed for each change but the last.
pub fn Window.slowed_by(self, extra: Delay) -> Window {
  // Whatever fits it also fits this one.
  claim every changes: Int, now: Moment {
    if changes >= 1 and result.fits(changes, now) { @fits(changes, now) }
  }

  Window { ..self, restart_time: @restart_time + extra }
}

fn Window.micros_between_requests(self) -> Int { @restart_time.micros() + @settle.micros() }

// Returns how many changes fit, if the first is requested at this time.
pub fn Window.room_at(self, now: Moment) -> Int {
  claim result >= 0
  claim every changes: Int {
    if changes >= 1 { (changes <= result) == @fits(changes, now) }
  }

  left = @until - now
  if left < @timeout { 0 } else { (left - @timeout).micros() / @micros_between_requests() + 1 }
}

// Returns the length of the shortest window that these changes fit, rounded up.
pub fn Window.minutes_for(self, changes: Count) -> Int {
  needed = i128(changes - 1) * i128(@micros_between_requests()) + i128(@timeout.micros())
  minute = i128(1m.micros())
  Int((needed + minute - 1) / minute)
}

// Whether this many changes fit from now on. With no window, any number do.
pub fn has_room(window: Window?, changes: Count) -> Bool {
  claim if window is some(limit) {
    last Clock.now returned now and result == limit.fits(changes, now)
  }

  // Whatever the restart time is, nothing fits with less than the timeout left.
  claim if window is some(limit) and result {
    last Clock.now returned now and limit.until - now >= limit.timeout
  }

  if window is some(limit) { changes <= limit.room_at(Clock.now()) } else { true }
}

// If a circle fits at its loan, and no change takes longer than usual before it settles, the rest
// of it fits at each later request.
pub proof fn the_rest_still_fits(
  window: Window,
  changes: Int,
  lent: Moment,
  made: Int,
  now: Moment,
) {
  require window.fits(changes, lent), 0 <= made < changes
  require now.micros() - lent.micros()
    <= made * (window.restart_time.micros() + window.settle.micros())
  claim window.fits(changes - made, now) and window.fits(1, now)
}
