// Orders the changes that take the radios from where they are to the new numbering.
part findings, loans, schedule

import graph
import ./safety { Change, Radio, Radios }
import ./site { Number, Site }

// A tangle of n radios in overlapping circles has up to `trial_budget / n` of them tried as its
// first borrower. One can span a factory, and then each trial costs about as much as a whole plan.
const trial_budget = 20_000

// `after` is how the radios would stand if every change worked.
pub data Plan { changes: List<Change>, after: Radios, findings: Findings = Map() }

// Why a radio can't be restarted, whichever number it would get.
pub type Obstacle = unconfirmed | down | failed | last_live(area: Text) | unknown_restart(of: Text)

// For each radio that needs a change and can restart, the nearby radios that hold its new number.
// The numbering has no clashes, and nobody borrows a spare that a nearby radio is due to get. So a
// change can end a wait, but never starts one.
pub type Waits = Map<Text, List<Text>>

type Draft { radios: Radios, waits: Waits, changes: List<Change> = [] }
  claim every at, change in @changes {
    @radios.get(change.radio) is some(radio) and is_taken_to(@changes, at, radio.number)
  }

// Every radio that the draft changes ends on its new number.
spec fn Draft.is_settled(self, site: Site) -> Bool {
  every change in @changes {
    @radios.get(change.radio) is some(radio) and site.numbering.get(change.radio) == radio.number
  }
}

pub fn radio_named(radios: Radios, name: Str) -> read Radio {
  radios.get(name) else panic("every radio of the site has a state")
}

fn new_number(site: Site, name: Str) -> Number {
  site.numbering.get(name) else panic("the numbering has every radio")
}

pub fn obstacle(site: Site, radios: Radios, failed: Set<Text>, name: Text) -> Obstacle? {
  radio = radio_named(radios, name)
  if not radio.reserved.is_empty() { return :unconfirmed }
  if not radio.is_live { return :down }
  if failed.has(name) { return :failed }
  if safety.area_relying_on(site, radios, name) is some(area) { return :last_live(area) }
  :unknown_restart(try safety.unknown_restarts_near(site, radios, name).min())
}

// Returns the restarts onto unknown numbers that keep a nearby radio from a change that it needs.
// That radio may be its area's last live one, so long as their return would end that too.
pub fn restarts_in_the_way(site: Site, radios: Radios, failed: Set<Text>) -> List<Text> {
  var once_back = copy radios
  for _, edit radio in once_back {
    if radio.may_take_any_number { radio = Radio { number: radio.number } }
  }

  find_waits(site, once_back, failed)
    .keys()
    .filter(name => radio_named(radios, name).is_steady())
    .flat_map(name => safety.unknown_restarts_near(site, radios, name))
}

pub fn find_waits(site: Site, radios: Radios, failed: Set<Text>) -> Waits {
  var waits = Waits()
  for name, number in site.numbering {
    if radio_named(radios, name).number != number and obstacle(site, radios, failed, name) is none {
      waits[name] = safety.nearby_holders(site, radios, name, number)
    }
  }

  waits
}

fn Draft.move(edit self, site: Site, name: Text, to: Number) {
  change = Change { radio: name, from: radio_named(@radios, name).number, to }
  if not safety.allows(site, @radios, change) { panic("the planner only proposes safe changes") }

  @changes.push(change)
  @radios[name] = Radio { number: to }
  for _, edit holders in @waits { holders.retain(holder => holder != name) }
}

fn Draft.next_ready(self) -> Text? {
  for name, holders in @waits {
    if holders.is_empty() { return name }
  }

  none
}

fn Draft.finish_ready(edit self, site: Site) {
  claim if old @is_settled(site) { @is_settled(site) }

  while @next_ready() is some(name) {
    @move(site, name, new_number(site, name))
    @waits.retain((waiter, _) => waiter != name)
  }
}

// Returns the radios in circular waits that depend on nothing outside their circles. A spare can't
// help any other radio yet. One that can't restart has no waits, so it's in no circle. The most
// entangled come first, since moving one of those may break several circles with one restart.
// Ties go by name, since the controller may list its radios in another order each time.
pub fn deadlocked(waits: Waits) -> List<Text> {
  var edges = List<(Text, Text)>(), degree = Map<Text, Int>()
  for name, holders in waits {
    for holder in holders {
      edges.push((name, holder))
      degree.increment(name)
      degree.increment(holder)
    }
  }

  var names = List<Text>()
  for group in graph.strongly_connected_components(waits.keys(), edges) {
    members = Set.of(group)
    is_closed = group.all(
      name => waits.get(name) is some(holders) and holders.all(holder => members.has(holder))
    )
    if group.size > 1 and is_closed { names.extend(group) }
  }

  names.sort()
  names.sorted_by(name => -(degree.get(name) else panic("a radio in a circle has a wait")))
}

// Which deadlocked radio is offered a spare first. The most entangled usually costs the fewest
// restarts. But radios that are on the same number can all share one spare, so going by number
// needs only one wherever whole numbers trade places.
type Preference = most_entangled | lowest_number

fn candidates(waits: Waits, radios: Radios, preference: Preference) -> List<Text> {
  match preference {
    :most_entangled => deadlocked(waits)
    :lowest_number => deadlocked(waits).sorted_by(name => radio_named(radios, name).number)
  }
}

fn may_borrow(site: Site, radios: Radios, name: Text, spare: Number) -> Bool {
  safety.nearby_holders(site, radios, name, spare).is_empty()
    and not site.numbering.any(
      (other, number) => number == spare and site.neighbors.is_near(name, other)
    )
}

// Moves a deadlocked radio to a spare, if it can. Nobody waits for it after that, so it's never
// deadlocked again.
fn Draft.lend_spare(edit self, site: Site, name: Text) -> Bool {
  spare = site.spares.first_where(spare => may_borrow(site, @radios, name, spare)) else return false
  @move(site, name, spare)
  true
}

fn Draft.lend_to_first(edit self, site: Site, names: [Text]) -> Text? {
  for name in names {
    if @lend_spare(site, name) { return name }
  }

  none
}

// Returns the waits of these radios, of those that they wait for, and so on.
fn waits_behind(waits: Waits, names: [Text]) -> Waits {
  var reached = Waits(), waiters = copy names
  while waiters.pop() is some(name) {
    if reached.has(name) { continue }
    holders = waits.get(name) else continue
    reached[name] = holders
    waiters.extend(holders)
  }

  reached
}

// Returns the radios that are on a spare, and aren't held up by one that can't restart.
fn Draft.on_spares(self, site: Site) -> List<Text> {
  @waits.keys().filter(name => {
    site.spares.has(radio_named(@radios, name).number)
      and waits_behind(@waits, [name]).all((_, holders) => holders.all(other => @waits.has(other)))
  })
}

// Takes the borrowers on to their new numbers, lending more spares to the radios in their way, and
// returns false if any is left on a spare. No choice here may depend on an earlier one: a run
// that's stopped partway has only the radios' numbers from which to find the rest again.
fn Draft.repay(edit self, site: Site, take borrowers: List<Text>, preference: Preference) -> Bool {
  claim if result { @is_settled(site) }

  loop {
    @finish_ready(site)
    in_the_way = candidates(waits_behind(@waits, borrowers), @radios, preference)
    name = @lend_to_first(site, in_the_way) else break
    borrowers.push(name)
  }

  not borrowers.any(name => @waits.has(name))
    and @changes.all(
      change => radio_named(@radios, change.radio).number == new_number(site, change.radio)
    )
}

// Lends a spare that can be repaid, if it finds one. Where circles overlap, a radio may borrow the
// last spare and still have to wait. That trial is dropped, and no later one starts with that
// radio.
fn Draft.break_circle(edit self, site: Site, edit ruled_out: Map<Preference, Set<Text>>) -> Bool {
  claim if old @is_settled(site) { @is_settled(site) }

  for preference in Preference.all {
    edit tried = ruled_out.get_or_insert(preference, Set())
    for name in candidates(@waits, @radios, preference) {
      if tried.has(name) { continue }
      var trial = copy self
      if not trial.lend_spare(site, name) { continue }
      if trial.repay(site, [name], preference) {
        self = trial
        return true
      }

      tried.add(name)
      tangle = waits_behind(@waits, [name]).keys()
      trials = tangle.count(other => tried.has(other))
      if trials * tangle.size >= trial_budget { tried.extend(tangle) }
    }
  }

  false
}

// Plans as much of the renumbering as it can, without restarting any radio that's in `failed`.
pub fn plan(site: Site, radios: Radios, failed: Set<Text>) -> Plan {
  // A radio that's given a spare is given its new number later in the same plan.
  claim repays_every_loan(site, result.changes)

  var draft = Draft { radios, waits: find_waits(site, radios, failed) }
  draft.finish_ready(site)

  // An earlier plan may have been cut short with spares on loan.
  for preference in Preference.all {
    var trial = copy draft
    if trial.repay(site, draft.on_spares(site), preference) { draft = trial }
  }

  var ruled_out = Map<Preference, Set<Text>>()
  while draft.break_circle(site, edit ruled_out) {
    invariant draft.is_settled(site)
  }

  findings = draft.final_findings(site)
  Plan { changes: draft.changes, after: draft.radios, findings }
}
