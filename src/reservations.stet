// Works out which numbers each radio holds, from what the controller says and from the journal.
import ./controller { Reading, Readings }
import ./journal { Entry }
import ./safety { Radio, Radios }
import ./site { Number }

// A change is over once its radio is live at a later revision, whichever number it came back on. At
// the same revision the request could still arrive, however long ago it was sent.
fn is_over(entry: Entry, readings: Readings) -> Bool {
  reading = readings.get(entry.radio) else return false
  reading.revision > entry.revision and reading.state is :live and reading.pending_number is none
}

pub spec fn is_back(entry: Entry, readings: Readings) -> Bool {
  readings.get(entry.radio) is some(reading)
    and reading.state is :live
    and reading.revision > entry.revision
    and reading.pending_number is none
}

fn still_open(entries: [Entry], readings: Readings) -> List<Entry> {
  // No change is forgotten until its radio is seen to be live again, at a later revision.
  claim every entry in entries { result.has(entry) or is_back(entry, readings) }

  entries.filter(entry => not is_over(entry, readings))
}

// Until a request is accepted, the number that it would take its radio off is the one that's read.
pub spec fn has_old_number(open: [Entry], entry: Entry, readings: Readings) -> Bool {
  if readings.get(entry.radio) is some(reading) and reading.revision == entry.revision {
    any other in open {
      other.radio == entry.radio
        and other.revision == entry.revision
        and other.from == reading.number
    }
  }
}

// Returns what the journal should hold after these readings. A radio may take another number while
// its request is on its way, and then its change gets a second entry, from that number.
pub fn reconcile(entries: [Entry], readings: Readings) -> List<Entry> {
  claim every entry in entries { result.has(entry) or is_back(entry, readings) }
  claim every entry in result { has_old_number(result, entry, readings) }

  kept = still_open(entries, readings)
  var open = copy kept
  for at, entry in kept {
    invariant every other in kept { open.has(other) }
    invariant every other in kept[..at] { has_old_number(open, other, readings) }
    invariant every other in open { kept.has(other) or has_old_number(open, other, readings) }

    seen = as_seen(entry, readings)
    if not open.any(other => other.is_same_change(seen)) { open.push(seen) }
  }

  open
}

// Returns the change that the entry's request would make if it arrived now.
pub fn as_seen(entry: Entry, readings: Readings) -> Entry {
  reading = readings.get(entry.radio) else return entry
  if reading.revision == entry.revision { Entry { ..entry, from: reading.number } } else { entry }
}

// Returns the changes that a run sees through first: each radio's latest, unless it has left the
// site. The newest comes first, since its radio may be restarting.
pub fn to_resume(open: [Entry], readings: Readings) -> List<Entry> {
  var radios = Set<Text>(), latest = List<Entry>()
  for entry in reverse open {
    if readings.has(entry.radio) and radios.add(entry.radio) {
      latest.push(as_seen(entry, readings))
    }
  }

  latest
}

// Whether the controller has accepted this change, or another that has taken its place.
pub fn has_begun(entry: Entry, readings: Readings) -> Bool {
  readings.get(entry.radio) is some(reading) and reading.revision > entry.revision
}

// Whether the next restart has to wait for this one. A radio's state can't tell, since one that's
// `down` may be restarting. A restart that began after its request was given up on has its own
// time.
pub fn is_awaited(entry: Entry, readings: Readings, timeout: Duration) -> Bool {
  if not readings.has(entry.radio) { return false }
  wait = entry.waited else return true
  wait.ms < timeout.ms() or (has_begun(entry, readings) and not wait.had_begun)
}

// The radio is as the controller read it, and reserves both numbers of each unconfirmed change.
spec fn is_faithful(radio: Radio, name: Text, reading: Reading, open: [Entry]) -> Bool {
  radio.number == reading.number
    and radio.is_live == (reading.state is :live)
    and (if reading.pending_number is some(pending) { radio.reserved.has(pending) })
    and (if reading.state is :restarting { radio.reserved.has(reading.number) })
    and radio.may_take_any_number
      == (reading.state is :restarting
        and reading.pending_number is none
        and every entry in open { entry.radio != name })
    and every entry in open {
      if entry.radio == name {
        radio.reserved.has(entry.from) and radio.reserved.has(entry.to)
      }
    }
}

fn radio_from(name: Text, reading: Reading, open: [Entry]) -> Radio {
  claim is_faithful(result, name, reading, open)

  var reserved = List<Number>()
  for entry in open {
    if entry.radio == name { reserved.extend([entry.from, entry.to]) }
  }

  if reading.pending_number is some(pending) { reserved.extend([reading.number, pending]) }
  if reading.state is :restarting { reserved.push(reading.number) }
  may_take_any_number = reading.state is :restarting
    and reading.pending_number is none
    and not open.any(entry => entry.radio == name)
  Radio { number: reading.number, is_live: reading.state is :live, reserved, may_take_any_number }
}

pub spec fn accounts_for(radios: Radios, readings: Readings, open: [Entry]) -> Bool {
  (every name, _ in radios { readings.has(name) }) and every name, reading in readings {
    radios.get(name) is some(radio) and is_faithful(radio, name, reading, open)
  }
}

pub fn radios_from(readings: Readings, open: [Entry]) -> Radios {
  claim accounts_for(result, readings, open)

  var radios = Radios()
  for name, reading in readings { radios[name] = radio_from(name, reading, open) }
  radios
}
