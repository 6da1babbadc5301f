// Works out which numbers each radio holds, from what the controller says.
import ./controller { Reading, Readings }
import ./safety { Radio, Radios }
import ./site { Number }

fn radio_from(reading: Reading) -> Radio {
  var reserved = List<Number>()
  if reading.pending_number is some(pending) { reserved.extend([reading.number, pending]) }
  Radio { number: reading.number, is_live: reading.state is :live, reserved }
}

pub fn radios_from(readings: Readings) -> Radios {
  var radios = Radios()
  for name, reading in readings { radios[name] = radio_from(reading) }
  radios
}
