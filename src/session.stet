// The only code that sends a change or writes the journal.
import ./controller { Answer, Controller, Reading, Readings }
import ./journal { Entry, Wait }
import ./losses { LossLimit, Losses }
import ./neighbors { are_near }
import ./planner
import ./reservations { is_back }
import ./safety { Change, Radios }
import ./site { Number, Site }
import ./timing { Count, Delay, Timing }

// A change to ask for. It's only sent if `room_needed` changes fit the window, counting itself. A
// new loan also needs its `way_on`: the planned changes, from the loan on, that take its radio to
// its new number.
pub data Request { entry: Entry, room_needed: Count = 1, way_on: List<Change> = [] }

// `open` is what the journal holds, oldest first, and `readings` is what the controller last said.
pub type Session {
  pub readonly site: Site,
  pub readonly open: List<Entry>,
  pub readonly losses: Losses,
  slowest_reading: Delay = 0s,
  readings: Readings,
  controller: Controller,
  folder: Path,
}
  claim every method { @losses.remembers_all_of(old @losses) }

// The caller holds the folder's lock for as long as it uses the session.
pub fn Session.new(
  take site: Site,
  take controller: Controller,
  take folder: Path,
  max_lost: LossLimit,
) -> Session {
  // An earlier run's change is carried into this one, unless its radio is seen to be back.
  claim if succeeds {
    last journal.load returned loaded
      and last Controller.read returned readings
      and every earlier in loaded { result.open.has(earlier) or is_back(earlier, readings) }
  }

  open = journal.load(folder, controller.address)
  var session = Session {
    site,
    open,
    losses: Losses(max_lost),
    readings: Readings(),
    controller,
    folder,
  }

  session.refresh()
  session
}

pub fn Session.radios(self) -> Radios { reservations.radios_from(@readings, @open) }

// Every radio was last read on its new number, with no change pending, under way or in the journal,
// and none was seen to go down after its change.
pub spec fn Session.is_done(self) -> Bool {
  every name, number in @site.numbering {
    @readings.get(name) is some(reading)
      and reading.number == number
      and reading.state is not :restarting
      and reading.pending_number is none
      and not @losses.went_down.has(name)
      and every entry in @open { entry.radio != name }
  }
}

pub fn Session.reading(self, radio: Str) -> read Reading {
  @readings.get(radio) else panic("the controller lists every radio of the site")
}

// Returns the nearby radios that were read on the same number as this one, sorted.
pub fn Session.clashes_with(self, radio: Text) -> List<Text> {
  number = @reading(radio).number
  @readings.keys()
    .filter(other => @reading(other).number == number and @site.neighbors.is_near(radio, other))
    .sorted()
}

// The radios are read before each request, so each change but the last needs time for that too.
pub fn Session.allow_for_readings(self, timing: Timing) -> Timing {
  timing.slowed_by(@slowest_reading)
}

pub fn Session.is_open(self, entry: Entry) -> Bool {
  @open.any(other => other.is_same_change(entry))
}

pub fn Session.to_resume(self) -> List<Entry> { reservations.to_resume(@open, @readings) }

pub fn Session.as_seen(self, entry: Entry) -> Entry { reservations.as_seen(entry, @readings) }

pub fn Session.has_begun(self, entry: Entry) -> Bool { reservations.has_begun(entry, @readings) }

pub fn Session.is_awaited(self, entry: Entry, timeout: Duration) -> Bool {
  reservations.is_awaited(entry, @readings, timeout)
}

// Returns another radio's change that has to end, or run out of time, before this radio restarts.
pub fn Session.change_ahead_of(self, radio: Text, timeout: Duration) -> Entry? {
  @open.first_where(entry => entry.radio != radio and @is_awaited(entry, timeout))
}

// The radio is live on the entry's old number and revision, so a request could still take effect.
fn Session.is_untouched(self, entry: Entry) -> Bool {
  @reading(entry.radio) == Reading { number: entry.from, state: :live, revision: entry.revision }
}

// Returns the restarts onto unknown numbers that keep a request in doubt from being sent again.
pub fn Session.restarts_holding_up(self, entry: Entry) -> List<Text> {
  if not @is_untouched(@as_seen(entry)) { return [] }
  safety.unknown_restarts_near(@site, @radios(), entry.radio)
}

pub fn Session.may_send(self, entry: Entry) -> Bool {
  not @losses.is_at_limit()
    and @is_untouched(@as_seen(entry))
    and safety.allows(@site, @radios(), entry.change())
}

pub fn Session.record_lost(edit self, radio: Text) { @losses.record_lost(radio) }

pub fn Session.record_confirmed(edit self, radio: Text) { @losses.record_confirmed(radio) }

// The journal still has the entry. Only for the radio at hand may it say something else of waiting.
spec fn keeps(saved: [Entry], entry: Entry, radio: Text) -> Bool {
  if entry.radio != radio { return saved.has(entry) }
  any other in saved {
    other.radio == entry.radio
      and other.from == entry.from
      and other.to == entry.to
      and other.revision == entry.revision
  }
}

// Records that the radio has been waited for this long, so that later runs needn't wait again.
pub fn Session.give_up_on(edit self, radio: Text, time: Duration) {
  // Its numbers stay reserved, and no other radio's entry is touched.
  claim before journal.save(_, _, saved) {
    every earlier in old @open { keeps(saved, earlier, radio) }
  }

  claim if succeeds { last journal.save(_, _, saved) returned _ and saved == @open }

  @store(@open.map(entry => {
    waited = Wait { ms: time.ms(), had_begun: @has_begun(entry) }
    if entry.radio == radio { Entry { ..entry, waited } } else { entry }
  }))
}

// Reads the actual state, forgets the changes that are over, and counts the radios that have died.
pub fn Session.refresh(edit self) {
  claim before journal.save(_, _, saved) {
    last Controller.read returned readings
      and every earlier in old @open { saved.has(earlier) or is_back(earlier, readings) }
  }

  claim if not fails journal.Unusable {
    (journal.save never called and @open == old @open)
      or (last journal.save(_, _, saved) returned _ and saved == @open)
  }

  claim if succeeds {
    last Controller.read returned readings
      and identical(@readings, readings)
      and every earlier in old @open { @open.has(earlier) or is_back(earlier, readings) }
  }

  // Whichever number a request may yet take its radio off is in the journal.
  claim if succeeds {
    last Controller.read returned readings
      and every entry in @open { reservations.has_old_number(@open, entry, readings) }
  }

  claim if succeeds {
    last Controller.read returned readings and @losses.has_every_outage(readings, @open)
  }

  asked_at = Clock.monotonic()
  @readings = @controller.read(@site)
  @slowest_reading = max(@slowest_reading, Clock.monotonic() - asked_at)
  open = reservations.reconcile(@open, @readings)
  @losses.record_outages(@readings, open)
  if open != @open { @store(open) }
}

fn Session.store(edit self, take open: List<Entry>) {
  journal.save(@folder, @controller.address, open)
  @open = open
}

// The rules, in terms of nothing but the site file, the controller's readings and the journal.
spec fn is_safe(
  site: Site,
  readings: Readings,
  open: [Entry],
  radio: Text,
  number: Number,
) -> Bool {
  (every name, reading in readings {
    if are_near(site.neighbors.listing, radio, name) {
      reading.number != number and reading.pending_number != number and every entry in open {
        if entry.radio == name { entry.from != number and entry.to != number }
      }
    }
  })
    and every _, area in site.areas {
      if area.working and area.radios.has(radio) {
        any name in area.radios { name != radio and is_dependable(readings, open, name) }
      }
    }
}

spec fn is_dependable(readings: Readings, open: [Entry], name: Text) -> Bool {
  readings.get(name) is some(reading)
    and reading.state is :live
    and reading.pending_number is none
    and every entry in open { entry.radio != name }
}

// A run has waited the whole timeout for the radio, and if the restart has begun, that was after it
// began. A radio that has left the site can't be waited for.
spec fn is_out_of_time(entry: Entry, readings: Readings, timeout: Duration) -> Bool {
  if readings.get(entry.radio) is some(reading) {
    entry.waited is some(wait)
      and wait.ms >= timeout.ms()
      and (wait.had_begun or reading.revision <= entry.revision)
  }
}

proof fn steady_is_dependable(radios: Radios, readings: Readings, open: [Entry]) {
  require reservations.accounts_for(radios, readings, open)
  claim every name: Text {
    if radios.get(name) is some(radio) and radio.is_live and radio.reserved.size == 0 {
      is_dependable(readings, open, name)
    }
  }
}

// Sends a change once, if a fresh reading shows it to be safe and useful, the run hasn't lost its
// limit, and the window has room. Otherwise returns none. Nothing may print between that reading
// and the request, since a print can block for any time.
pub fn Session.request(edit self, request: Request, timing: Timing) -> Answer? {
  // The window had room at the latest look at the clock, even with time for the slowest reading.
  claim before Controller.request_change(_, _, _, _) {
    last Timing.fits_now(asked, changes) returned true
      and changes == request.room_needed
      and last Timing.slowed_by(given, extra) returned slowed
      and (asked == slowed and given == timing and extra >= old @slowest_reading)
  }

  // The run has lost fewer radios than its limit, counting any that the latest reading shows down.
  claim before Controller.request_change(_, _, _, _) {
    last Controller.read returned readings
      and last journal.save(_, _, saved) returned _
      and last Losses.is_at_limit(counted) returned _
      and counted.remembers_all_of(old @losses)
      and counted.has_every_outage(readings, saved)
      and counted.lost.size < counted.limit
  }

  // A loan that isn't in doubt has a way on to its radio's new number, by the latest reading.
  claim before Controller.request_change(_, radio, number, _) {
    (old @site).numbering.get(radio) == number
      or (last Session.is_open(_, asked) returned true and asked == request.entry)
      or (last Controller.read returned readings
        and last planner.can_make(_, radios, checked) returned true
        and checked == request.way_on
        and last journal.save(_, _, saved) returned _
        and reservations.accounts_for(radios, readings, saved[..saved.size - 1])
        and request.way_on.first() == request.entry.change()
        and any later in request.way_on {
          later.radio == radio and (old @site).numbering.get(radio) == later.to
        })
  }

  // The change is on disk before it's sent. It's safe by a reading that was taken during this call,
  // with both numbers of every change in the journal reserved.
  claim before Controller.request_change(_, radio, number, revision) {
    last Controller.read returned readings
      and last journal.save(_, _, saved) returned _
      and saved.has(Entry { ..request.entry, waited: none })
      and (radio == request.entry.radio
        and number == request.entry.to
        and revision == request.entry.revision)
      and is_safe(old @site, readings, saved, radio, number)
  }

  // Any nearby radio that's restarting has its new number in the controller's list or the journal.
  claim before Controller.request_change(_, radio, _, _) {
    last Controller.read returned readings
      and last journal.save(_, _, saved) returned _
      and every name, reading in readings {
        if are_near((old @site).neighbors.listing, radio, name) and reading.state is :restarting {
          reading.pending_number is not none or any other in saved { other.radio == name }
        }
      }
  }

  // The journal's old number is the one that the radio is live on, at the revision that's sent.
  claim before Controller.request_change(_, radio, _, revision) {
    last Controller.read returned readings
      and readings.get(radio) is some(reading)
      and (reading.number == request.entry.from and reading.revision == revision)
      and (reading.state is :live and reading.pending_number is none)
  }

  // Every other radio that was asked to restart is back, or has run out of time.
  claim before Controller.request_change(_, radio, _, _) {
    last Controller.read returned readings
      and last journal.save(_, _, saved) returned _
      and every other in saved {
        other.radio == radio or is_out_of_time(other, readings, timing.timeout)
      }
  }

  claim Controller.request_change.calls.size <= 1

  // No save drops an earlier change, unless its radio was just seen to be back.
  claim before journal.save(_, _, saved) {
    last Controller.read returned readings and every earlier in old @open {
      keeps(saved, earlier, request.entry.radio) or is_back(earlier, readings)
    }
  }

  // This change stays in the journal unless the controller's answer rules it out.
  claim after Controller.request_change(_, _, _, _) returned answer {
    answer is :busy(_) | :refused(_) or journal.save never called
  }

  // The next call starts from what's on disk, even if this one couldn't read the controller.
  claim if not fails journal.Unusable {
    (journal.save never called and @open == old @open)
      or (last journal.save(_, _, saved) returned _ and saved == @open)
  }

  entry = request.entry
  @refresh()
  if @losses.is_at_limit() or not @is_untouched(entry) { return none }
  if @change_ahead_of(entry.radio, timing.timeout) is not none { return none }

  // A request that's in doubt is seen through whether it's still useful or not, since it may
  // arrive.
  change = entry.change()
  if not @is_open(entry) and not planner.is_useful(@site, @radios(), change, request.way_on) {
    return none
  }

  earlier = copy @open
  sent = Entry { ..entry, waited: none }
  open = earlier.filter(other => not other.is_same_change(entry)) + [sent]
  radios = reservations.radios_from(@readings, open)
  slowed = @allow_for_readings(timing)
  if not safety.allows(@site, radios, change) or not slowed.fits_now(request.room_needed) {
    return none
  }

  proof steady_is_dependable(radios, @readings, open)

  @store(open)

  // A slow disk may have used up the time.
  if not slowed.fits_now(request.room_needed) {
    @store(earlier)
    return none
  }

  answer = @controller.request_change(entry.radio, entry.to, entry.revision)

  // If an earlier request for the same change is still in doubt, its entry stays.
  if answer is :busy(_) | :refused(_) { @store(earlier) }
  answer
}
