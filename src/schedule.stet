// Orders the changes for a maintenance window, in batches that are made whole or not at all. A
// batch is one radio's change to its new number, or all of a circle's changes from its first loan
// on.
part of planner

// `groups` has the radios by priority. A group is dropped once nothing more can be done for it.
pub type Schedule {
  draft: Draft,
  groups: List<List<Text>>,
  ruled_out: Map<Preference, Set<Text>> = Map(),
  found: Findings = Map(),
  forecast: Findings,
  pub readonly has_left_out_batch: Bool = false,  // There was no room for it.
}

// `forecast` has what an earlier search found for the same radios.
pub fn Schedule.new(
  site: Site,
  radios: Radios,
  failed: Set<Text>,
  take forecast: Findings = Map(),
) -> Schedule {
  waits = find_waits(site, radios, failed)
  on_spares = waits.keys().filter(name => site.spares.has(radio_named(radios, name).number))
  only_now = waits.keys().filter(name => safety.needs_idle(site, radios, name))
  Schedule {
    groups: [with_awaited(waits, on_spares), with_awaited(waits, only_now), waits.keys()],
    draft: Draft { radios, waits },
    forecast,
  }
}

// Until the schedule is used up, its forecast stands in for the circles that it hasn't come to.
pub fn Schedule.findings(self) -> Findings { filled_in(@found, @forecast) }

// Returns these radios, followed by all those that they wait for.
fn with_awaited(waits: Waits, names: [Text]) -> List<Text> {
  behind = waits_behind(waits, names)
  Set.of(names + waits.keys().filter(name => behind.has(name))).keys()
}

// Returns the next batch of at most `room` changes, and takes it as made. Once there's none, the
// schedule is used up.
pub fn Schedule.next(edit self, site: Site, room: Int) -> List<Change>? {
  claim if result is some(batch) { batch.size <= room and repays_every_loan(site, batch) }

  loop {
    batch = @propose(site) else {
      (@found, @forecast) = (@draft.final_findings(site, @found), Map())
      return none
    }

    if batch.size <= room {
      @make(site, batch)
      return batch
    }

    @has_left_out_batch = true
    if batch.size == 1 {
      // Nothing more will fit, so this only serves to measure the circles that come after it.
      @make(site, batch)
    } else {
      @skip(site, batch)
    }
  }
}

// Returns what fits if every change takes its usual time, so that there's room for this many.
pub fn Schedule.fill(edit self, site: Site, room: Int) -> Plan {
  require room >= 0
  claim result.changes.size <= room and repays_every_loan(site, result.changes)

  var plan = Plan { changes: [], after: @draft.radios }
  while @next(site, room - plan.changes.size) is some(batch) {
    plan.changes.extend(batch)
    for change in batch { plan.after[change.radio] = Radio { number: change.to } }
  }

  plan.findings = @findings()
  plan
}

fn Schedule.propose(edit self, site: Site) -> List<Change>? {
  while @groups.first() is some(group) {
    ready =
      group.first_where(name => @draft.waits.get(name) is some(holders) and holders.is_empty())
    if ready is some(name) {
      from = radio_named(@draft.radios, name).number
      return [Change { radio: name, from, to: new_number(site, name) }]
    }

    part = @draft.only(group)
    circle = part.next_circle(site, edit @ruled_out) else part.rest_of_circles(site)
    if circle is not none { return circle }
    _ = @groups.remove(0)
  }

  none
}

// Returns a new draft in which no other radio can be moved.
fn Draft.only(self, names: [Text]) -> Draft {
  chosen = Set.of(names)
  var waits = copy @waits
  waits.retain((name, _) => chosen.has(name))
  Draft { radios: @radios, waits }
}

// Returns the changes of the next circle that can be broken. They only include another radio's if
// no way is found without the spare that it's on.
fn Draft.next_circle(
  self,
  site: Site,
  edit ruled_out: Map<Preference, Set<Text>>,
) -> List<Change>? {
  var trial = copy self
  if not trial.break_circle(site, edit ruled_out) { return none }
  changes = needed_for_loans(site, trial.changes)
  circle = waits_behind(@waits, [changes[0].radio])
  if changes.all(change => circle.has(change.radio)) { return changes }

  var alone = @only(circle.keys()), ruled_out_alone = Map<Preference, Set<Text>>()
  if alone.break_circle(site, edit ruled_out_alone) { alone.changes } else { changes }
}

// An earlier run may have been cut short among circles that can't be broken one at a time. This
// carries on as it would have.
fn Draft.rest_of_circles(self, site: Site) -> List<Change>? {
  for preference in Preference.all {
    var trial = copy self
    if trial.repay(site, @on_spares(site), preference) and not trial.changes.is_empty() {
      return needed_for_loans(site, trial.changes)
    }
  }

  none
}

fn Schedule.make(edit self, site: Site, batch: [Change]) {
  claim repays_every_loan(site, batch)

  // A spare that comes free may break a circle that had been ruled out.
  if batch.any(change => site.spares.has(radio_named(@draft.radios, change.radio).number)) {
    @ruled_out = Map()
  }

  for at, change in batch {
    is_repaid = batch[at..].any(later => later.radio == change.radio and not is_loan(site, later))
    if not is_repaid {
      panic("a batch takes each of its borrowers on to its new number")
    }

    @draft.move(site, change.radio, change.to)
    if not is_loan(site, change) { @draft.waits.retain((waiter, _) => waiter != change.radio) }
  }
}

// The circle's radios lose their waits, like radios that can't restart, so none is tried again.
fn Schedule.skip(edit self, site: Site, batch: [Change]) {
  borrowers = batch.filter(change => is_loan(site, change)).map(change => change.radio)
  circle = waits_behind(@draft.waits, borrowers)
  for name, _ in circle { @found[name] = :too_long(batch.size) }
  @draft.waits.retain((name, _) => not circle.has(name))
}
