// Orders the changes that take the radios from where they are to the new numbering.
import ./safety { Change, Radio, Radios }
import ./site { Number, Site }

// `after` is how the radios would stand if every change worked.
pub data Plan { changes: List<Change>, after: Radios }

// Why a radio can't be restarted, whichever number it would get.
pub type Obstacle = unconfirmed | down | failed | last_live(area: Text)

// For each radio that needs a change and can restart, the nearby radios that hold its new number.
// The numbering has no clashes, so a change can end a wait but never starts one.
type Waits = Map<Text, List<Text>>

type Draft { radios: Radios, waits: Waits, changes: List<Change> = [] }

pub fn radio_named(radios: Radios, name: Str) -> read Radio {
  radios.get(name) else panic("every radio of the site has a state")
}

fn new_number(site: Site, name: Str) -> Number {
  site.numbering.get(name) else panic("the numbering has every radio")
}

pub fn obstacle(site: Site, radios: Radios, failed: Set<Text>, name: Text) -> Obstacle? {
  radio = radio_named(radios, name)
  if not radio.reserved.is_empty() { return :unconfirmed }
  if not radio.is_live { return :down }
  if failed.has(name) { return :failed }
  :last_live(try safety.area_relying_on(site, radios, name))
}

fn find_waits(site: Site, radios: Radios, failed: Set<Text>) -> Waits {
  var waits = Waits()
  for name, number in site.numbering {
    if radio_named(radios, name).number != number and obstacle(site, radios, failed, name) is none {
      waits[name] = safety.nearby_holders(site, radios, name, number)
    }
  }

  waits
}

fn Draft.move(edit self, site: Site, name: Text, to: Number) {
  change = Change { radio: name, from: radio_named(@radios, name).number, to }
  if not safety.allows(site, @radios, change) { panic("the planner only proposes safe changes") }

  @changes.push(change)
  @radios[name] = Radio { number: to }
  for _, edit holders in @waits { holders.retain(holder => holder != name) }
}

fn Draft.next_ready(self) -> Text? {
  for name, holders in @waits {
    if holders.is_empty() { return name }
  }

  none
}

fn Draft.finish_ready(edit self, site: Site) {
  while @next_ready() is some(name) {
    @move(site, name, new_number(site, name))
    @waits.retain((waiter, _) => waiter != name)
  }
}

// Plans as much of the renumbering as it can, without restarting any radio that's in `failed`.
pub fn plan(site: Site, radios: Radios, failed: Set<Text>) -> Plan {
  var draft = Draft { radios, waits: find_waits(site, radios, failed) }
  draft.finish_ready(site)
  Plan { changes: draft.changes, after: draft.radios }
}
