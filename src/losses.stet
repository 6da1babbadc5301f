// The radios that one run has lost, and how many it may lose.
import ./controller { Readings }
import ./journal { Entry }

pub type LossLimit = Int where it >= 1

// `watched` has the radios whose planned change was confirmed, ran out of time or brought them back
// on a wrong number. A refusal or a return on the old number doesn't add one. `went_down` has those
// of them that were read as down afterward.
pub type Losses {
  pub readonly limit: LossLimit,
  pub readonly lost: Set<Text> = Set(),
  pub readonly watched: Set<Text> = Set(),
  pub readonly went_down: Set<Text> = Set(),
}
  claim every radio in @went_down { @lost.has(radio) }
  claim every method { @remembers_all_of(old self) }

// Nothing is forgotten, even if a radio recovers.
pub spec fn Losses.remembers_all_of(self, earlier: Losses) -> Bool {
  @limit == earlier.limit
    and (every radio in earlier.lost { @lost.has(radio) })
    and (every radio in earlier.watched { @watched.has(radio) })
    and every radio in earlier.went_down { @went_down.has(radio) }
}

pub fn Losses.new(limit: LossLimit) -> Losses { Losses { limit } }

pub fn Losses.is_at_limit(self) -> Bool { @lost.size >= @limit }

// The radio's planned change was confirmed, so it's lost if it goes down from now on.
pub fn Losses.record_confirmed(edit self, radio: Text) { @watched.add(radio) }

// The radio's planned change ran out of time, or brought it back on a wrong number. It's watched
// too, since a change that ran out of time may yet be confirmed.
pub fn Losses.record_lost(edit self, radio: Text) {
  @lost.add(radio)
  @watched.add(radio)
}

// Each watched radio that's down, with no change pending or in the journal, is known to have been.
pub spec fn Losses.has_every_outage(self, readings: Readings, open: [Entry]) -> Bool {
  every radio, reading in readings {
    if @watched.has(radio) and reading.state is :down and reading.pending_number is none {
      @went_down.has(radio) or any entry in open { entry.radio == radio }
    }
  }
}

// Counts each watched radio that these readings show to have gone down as lost.
pub fn Losses.record_outages(edit self, readings: Readings, open: [Entry]) {
  claim @has_every_outage(readings, open)

  for radio, reading in readings {
    if reading.state is not :down or not @watched.has(radio) { continue }

    // A controller may show a restart as `down`.
    if reading.pending_number is none and not open.any(entry => entry.radio == radio) {
      @lost.add(radio)
      @went_down.add(radio)
    }
  }
}
