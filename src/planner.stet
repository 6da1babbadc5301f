// Orders the changes that take the radios from where they are to the new numbering.
import graph
import ./safety { Change, Radio, Radios }
import ./site { Number, Site }

// `after` is how the radios would stand if every change worked.
pub data Plan { changes: List<Change>, after: Radios }

// Why a radio can't be restarted, whichever number it would get.
pub type Obstacle = unconfirmed | down | failed | last_live(area: Text)

// For each radio that needs a change and can restart, the nearby radios that hold its new number.
// The numbering has no clashes, and nobody borrows a spare that a nearby radio is due to get. So a
// change can end a wait, but never starts one.
pub type Waits = Map<Text, List<Text>>

type Draft { radios: Radios, waits: Waits, changes: List<Change> = [] }
  claim every at, change in @changes {
    @radios.get(change.radio) is some(radio) and is_taken_to(@changes, at, radio.number)
  }

// The change at this position, or a later one to the same radio, gives it the number.
spec fn is_taken_to(changes: [Change], at: Int, number: Number) -> Bool {
  any later in at..changes.size {
    0 <= at and changes[later].radio == changes[at].radio and changes[later].to == number
  }
}

pub fn radio_named(radios: Radios, name: Str) -> read Radio {
  radios.get(name) else panic("every radio of the site has a state")
}

fn new_number(site: Site, name: Str) -> Number {
  site.numbering.get(name) else panic("the numbering has every radio")
}

pub fn obstacle(site: Site, radios: Radios, failed: Set<Text>, name: Text) -> Obstacle? {
  radio = radio_named(radios, name)
  if not radio.reserved.is_empty() { return :unconfirmed }
  if not radio.is_live { return :down }
  if failed.has(name) { return :failed }
  :last_live(try safety.area_relying_on(site, radios, name))
}

pub fn find_waits(site: Site, radios: Radios, failed: Set<Text>) -> Waits {
  var waits = Waits()
  for name, number in site.numbering {
    if radio_named(radios, name).number != number and obstacle(site, radios, failed, name) is none {
      waits[name] = safety.nearby_holders(site, radios, name, number)
    }
  }

  waits
}

fn Draft.move(edit self, site: Site, name: Text, to: Number) {
  change = Change { radio: name, from: radio_named(@radios, name).number, to }
  if not safety.allows(site, @radios, change) { panic("the planner only proposes safe changes") }

  @changes.push(change)
  @radios[name] = Radio { number: to }
  for _, edit holders in @waits { holders.retain(holder => holder != name) }
}

fn Draft.next_ready(self) -> Text? {
  for name, holders in @waits {
    if holders.is_empty() { return name }
  }

  none
}

fn Draft.finish_ready(edit self, site: Site) {
  while @next_ready() is some(name) {
    @move(site, name, new_number(site, name))
    @waits.retain((waiter, _) => waiter != name)
  }
}

// Returns the radios in circular waits that depend on nothing outside their circles. A spare can't
// help any other radio yet. One that can't restart has no waits, so it's in no circle. The most
// entangled come first, since moving one of those may break several circles with one restart.
pub fn deadlocked(waits: Waits) -> List<Text> {
  var edges = List<(Text, Text)>(), degree = Map<Text, Int>()
  for name, holders in waits {
    for holder in holders {
      edges.push((name, holder))
      degree.increment(name)
      degree.increment(holder)
    }
  }

  var names = List<Text>()
  for group in graph.strongly_connected_components(waits.keys(), edges) {
    members = Set.of(group)
    is_closed = group.all(
      name => waits.get(name) is some(holders) and holders.all(holder => members.has(holder))
    )
    if group.size > 1 and is_closed { names.extend(group) }
  }

  names.sorted_by(name => -(degree.get(name) else panic("a radio in a circle has a wait")))
}

fn may_borrow(site: Site, radios: Radios, name: Text, spare: Number) -> Bool {
  safety.nearby_holders(site, radios, name, spare).is_empty()
    and not site.numbering.any(
      (other, number) => number == spare and site.neighbors.is_near(name, other)
    )
}

// Moves one deadlocked radio to a spare, if it can. Nobody waits for it after that, so it's never
// deadlocked again.
fn Draft.borrow_spare(edit self, site: Site, ruled_out: Set<Text>) -> Bool {
  for name in deadlocked(@waits) {
    if ruled_out.has(name) { continue }
    spare = site.spares.first_where(spare => may_borrow(site, @radios, name, spare)) else continue
    @move(site, name, spare)
    return true
  }

  false
}

// Makes every change that it can, and returns the radios that it has left on a spare.
fn Draft.complete(edit self, site: Site, ruled_out: Set<Text>) -> List<Text> {
  loop {
    @finish_ready(site)
    if not @borrow_spare(site, ruled_out) { break }
  }

  moved = @changes.map(change => change.radio)
  moved.filter(name => radio_named(@radios, name).number != new_number(site, name))
}

// Plans as much of the renumbering as it can, without restarting any radio that's in `failed`.
pub fn plan(site: Site, radios: Radios, failed: Set<Text>) -> Plan {
  // A radio that's given a spare is given its new number later in the same plan.
  claim every at, change in result.changes {
    site.numbering.get(change.radio) is some(number) and is_taken_to(result.changes, at, number)
  }

  waits = find_waits(site, radios, failed)

  // Where circles overlap, a radio may borrow the last spare and still have to wait. That draft is
  // dropped, and the next one lends the spare to another radio.
  var ruled_out = Set<Text>()
  loop {
    var draft = Draft { radios, waits }
    stranded = draft.complete(site, ruled_out)
    if stranded.is_empty() { return Plan { changes: draft.changes, after: draft.radios } }
    ruled_out.extend(stranded)
  }
}
