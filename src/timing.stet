// The times that a run goes by, and how many changes fit in what's left of its maintenance window.

pub type Interval = Duration where it > 0s, "must be more than zero"

pub type Delay = Duration where it >= 0s, "can't be negative"

pub type Count = Int where it >= 1

// The room that there is with no window.
pub const endless = Int.max_value()

pub data Timing {
  timeout: Interval,  // How long a radio is waited for.
  // How long a change usually takes, from its request until it's confirmed.
  restart_time: Interval,
  settle: Delay,   // How long no request is sent after that.
  until: Moment?,  // When the maintenance window ends, if there is one.
}

pub fn Timing.has_window(self) -> Bool { @until is not none }

// Every change but the last gets its usual time and then settles. The last gets the whole timeout.
// With no window, any number fit.
pub spec fn Timing.fits(self, changes: Int, now: Moment) -> Bool {
  if @until is some(end) {
    (changes - 1) * (@restart_time.micros() + @settle.micros()) + @timeout.micros()
      <= end.micros() - now.micros()
  }
}

// Allows this much more time for each change but the last.
pub fn Timing.slowed_by(self, extra: Delay) -> Timing {
  // Whatever fits then also fits without it.
  claim every changes: Int, now: Moment {
    if changes >= 1 and result.fits(changes, now) { @fits(changes, now) }
  }

  Timing { ..self, restart_time: @restart_time + extra }
}

fn Timing.micros_between_requests(self) -> Int { @restart_time.micros() + @settle.micros() }

// Returns how many changes fit, if the first is requested at this time.
pub fn Timing.room_at(self, now: Moment) -> Int {
  claim result >= 0
  claim every changes: Int {
    if changes >= 1 { (changes <= result) == @fits(changes, now) }
  }

  end = @until else return endless
  left = end - now
  if left < @timeout { 0 } else { (left - @timeout).micros() / @micros_between_requests() + 1 }
}

// Returns the length of the shortest window that these changes fit, rounded up.
pub fn Timing.minutes_for(self, changes: Count) -> Int {
  needed = i128(changes - 1) * i128(@micros_between_requests()) + i128(@timeout.micros())
  minute = i128(1m.micros())
  Int((needed + minute - 1) / minute)
}

// Whether this many changes fit, if the first is requested at once.
pub fn Timing.fits_now(self, changes: Count) -> Bool {
  claim last Clock.now returned now and result == @fits(changes, now)

  // Whatever the restart time is, nothing fits with less than the timeout left.
  claim if @until is some(end) and result { last Clock.now returned now and end - now >= @timeout }

  changes <= @room_at(Clock.now())
}

// If a circle fits at its loan, and no change takes longer than usual before it settles, the rest
// of it fits at each later request.
pub proof fn the_rest_still_fits(
  timing: Timing,
  changes: Int,
  lent: Moment,
  made: Int,
  now: Moment,
) {
  require timing.fits(changes, lent), 0 <= made < changes
  require now.micros() - lent.micros()
    <= made * (timing.restart_time.micros() + timing.settle.micros())
  claim timing.fits(changes - made, now) and timing.fits(1, now)
}
