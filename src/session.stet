// The only code that sends a change or writes the journal.
import ./controller { Answer, Controller, Reading, Readings }
import ./journal { Entry }
import ./reservations
import ./safety { Change, Radios }
import ./site { Site }

// `open` is what the journal holds, oldest first, and `readings` is what the controller last said.
pub type Session {
  pub readonly site: Site,
  pub readonly open: List<Entry>,
  readings: Readings,
  controller: Controller,
  folder: Path,
}

// The caller holds the folder's lock for as long as it uses the session.
pub fn Session.new(take site: Site, take controller: Controller, take folder: Path) -> Session {
  open = journal.load(folder)
  var session = Session { site, open, readings: Readings(), controller, folder }
  session.refresh()
  session
}

pub fn Session.radios(self) -> Radios { reservations.radios_from(@readings, @open) }

pub fn Session.reading(self, radio: Str) -> read Reading {
  @readings.get(radio) else panic("the controller lists every radio of the site")
}

// Reads the actual state, and forgets the changes that are over.
pub fn Session.refresh(edit self) {
  @readings = @controller.read(@site)
  open = reservations.still_open(@open, @readings)
  if open != @open { @store(open) }
}

fn Session.store(edit self, take open: List<Entry>) {
  journal.save(@folder, open)
  @open = open
}

// Sends a change once, if a fresh reading shows it to be safe. Otherwise returns none. Nothing may
// print between that reading and the request, since a print can block for any length of time.
pub fn Session.request(edit self, entry: Entry) -> Answer? {
  @refresh()
  reading = @reading(entry.radio)
  if reading.revision != entry.revision or reading.state is not :live { return none }

  earlier = copy @open
  open = earlier.filter(other => other != entry) + [entry]
  change = Change { radio: entry.radio, from: entry.from, to: entry.to }
  if not safety.allows(@site, reservations.radios_from(@readings, open), change) { return none }

  @store(open)
  answer = @controller.request_change(entry.radio, entry.to, entry.revision)

  // If an earlier request for the same change is still in doubt, its entry stays.
  if answer is :busy(_) | :refused(_) { @store(earlier) }
  answer
}
