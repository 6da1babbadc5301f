// The rules that decide whether a change may be made now.
import ./neighbors { are_near }
import ./site { Area, Number, Site }

// What's known of one radio. `reserved` is empty unless it has an unconfirmed change, and then has
// the known numbers that it may turn out to be on.
pub data Radio {
  number: Number,
  is_live: Bool = true,
  reserved: List<Number> = [],
  may_take_any_number: Bool = false,  // It's restarting, and nothing says onto which number.
}

pub type Radios = Map<Text, Radio>

pub data Change { radio: Text, from: Number, to: Number }

pub fn Radio.holds(self, number: Number) -> Bool { @number == number or @reserved.has(number) }

// A radio with an unconfirmed change may restart at any moment, so no area can rely on it.
pub fn Radio.is_steady(self) -> Bool { @is_live and @reserved.is_empty() }

// No neighbor, and no neighbor's neighbor, has the number or has it reserved.
pub spec fn is_free_for(site: Site, radios: Radios, radio: Text, number: Number) -> Bool {
  every name, other in radios {
    if are_near(site.neighbors.listing, radio, name) {
      other.number != number and not other.reserved.has(number)
    }
  }
}

// Each working area of this radio has another, which is live and has no unconfirmed change.
pub spec fn keeps_coverage(site: Site, radios: Radios, radio: Text) -> Bool {
  every _, area in site.areas {
    if area.working and area.radios.has(radio) {
      any name in area.radios {
        name != radio
          and radios.get(name) is some(other)
          and other.is_live
          and other.reserved.size == 0
      }
    }
  }
}

// No neighbor, and no neighbor's neighbor, is restarting onto an unknown number.
pub spec fn knows_nearby_numbers(site: Site, radios: Radios, radio: Text) -> Bool {
  every name, other in radios {
    if are_near(site.neighbors.listing, radio, name) { not other.may_take_any_number }
  }
}

// Returns the radios near this one that are restarting onto an unknown number.
pub fn unknown_restarts_near(site: Site, radios: Radios, radio: Text) -> List<Text> {
  claim result.is_empty() == knows_nearby_numbers(site, radios, radio)

  var restarting = List<Text>()
  for name, other in radios {
    if other.may_take_any_number and site.neighbors.is_near(radio, name) { restarting.push(name) }
  }

  restarting
}

// Returns the radios near this one that hold the number.
pub fn nearby_holders(site: Site, radios: Radios, radio: Text, number: Number) -> List<Text> {
  claim result.is_empty() == is_free_for(site, radios, radio, number)

  var holders = List<Text>()
  for name, other in radios {
    if other.holds(number) and site.neighbors.is_near(radio, name) { holders.push(name) }
  }

  holders
}

// Returns a working area that would have no live radio while this one restarts.
pub fn area_relying_on(site: Site, radios: Radios, radio: Text) -> Text? {
  for name, area in site.areas {
    if area.working and area.radios.has(radio) and not has_backup(area, radios, radio) {
      return name
    }
  }

  none
}

// Whether an area would rely on this radio, if it weren't idle for this run.
pub fn needs_idle(site: Site, radios: Radios, radio: Text) -> Bool {
  site.idled.any(area => area.radios.has(radio) and not has_backup(area, radios, radio))
}

fn has_backup(area: Area, radios: Radios, radio: Text) -> Bool {
  area.radios.any(name => name != radio and radios.get(name) is some(other) and other.is_steady())
}

pub fn allows(site: Site, radios: Radios, change: Change) -> Bool {
  claim result
    == (is_free_for(site, radios, change.radio, change.to)
      and knows_nearby_numbers(site, radios, change.radio)
      and keeps_coverage(site, radios, change.radio))

  nearby_holders(site, radios, change.radio, change.to).is_empty()
    and unknown_restarts_near(site, radios, change.radio).is_empty()
    and area_relying_on(site, radios, change.radio) is none
}

// ## The harm that the rules prevent

// `after` is a way that things could stand once the change has been sent. The radio may be down or
// live, on either number, and a radio with an earlier unconfirmed change may have restarted too.
spec fn may_follow(before: Radios, change: Change, after: Radios) -> Bool {
  every name: Text {
    match (before.get(name), after.get(name)) {
      (some(was), some(now)) => (was.holds(now.number)
          or was.may_take_any_number
          or (name == change.radio and now.number == change.to))
        and (now.is_live == was.is_live or name == change.radio or not was.reserved.is_empty())
      (none, none) => true
      else => false
    }
  }
}

// However the open changes turn out, no nearby radio ends up on the number that was given out.
pub proof fn the_new_number_stays_unique(
  site: Site,
  before: Radios,
  change: Change,
  after: Radios,
) {
  require allows(site, before, change), may_follow(before, change, after)
  claim every name, other in after {
    if are_near(site.neighbors.listing, change.radio, name) { other.number != change.to }
  }
}

// However the open changes turn out, each of the radio's working areas still has a live radio.
pub proof fn its_areas_stay_covered(site: Site, before: Radios, change: Change, after: Radios) {
  require allows(site, before, change), may_follow(before, change, after)
  claim every _, area in site.areas {
    if area.working and area.radios.has(change.radio) {
      any name in area.radios { after.get(name) is some(radio) and radio.is_live }
    }
  }
}
