// The site file, in which engineers give the neighbor map, the coverage areas, the new numbering
// and the spare numbers.
import json { Json }
import ./neighbors { Listing, NeighborMap, are_near }

// A physical cell identity. 5G has 1,008 of them, and LTE uses the first 504.
pub type Number = Int where 0 <= it <= 1007

pub data Area { radios: List<Text>, working: Bool = true }

data SiteFile is Json {
  neighbors: Listing,
  areas: Map<Text, Area>,
  numbering: Map<Text, Number>,
  spares: List<Number> = [],
}

// `numbering` has every radio of the site, and the other fields name no others.
pub type Site {
  pub readonly neighbors: NeighborMap,
  pub readonly areas: Map<Text, Area>,
  pub readonly numbering: Map<Text, Number>,
  pub readonly spares: List<Number>,
  pub readonly idled: List<Area> = [],  // The areas that would be working but for `set_idle`.
}

// Counts the named areas as not working. The site file is left as it is.
pub fn Site.set_idle(edit self, names: [Text]) {
  claim every name, area in old @areas {
    @areas.get(name) is some(now)
      and now.radios == area.radios
      and now.working == (area.working and not names.has(name))
  }

  for name in names {
    if edit @areas.get(name) is some(area) and area.working {
      area.working = false
      @idled.push(area)
    }
  }
}

pub data Invalid { reason: Text }

spec fn is_clash_free(listing: Listing, numbering: Map<Text, Number>) -> Bool {
  every a, number in numbering {
    every b, other in numbering {
      if are_near(listing, a, b) { number != other }
    }
  }
}

pub fn parse(source: [u8]) -> Site {
  // A numbering that would leave a clash is refused before anything is changed.
  claim if succeeds { is_clash_free(result.neighbors.listing, result.numbering) }

  file = json.decode_strict<SiteFile>(source) catch e { fail Invalid { reason: "{e}" } }
  check_names(file)
  check_radios(file)
  check_areas(file)

  neighbors = NeighborMap(file.neighbors)
  check_numbering(neighbors, file.numbering)
  Site { neighbors, areas: file.areas, numbering: file.numbering, spares: file.spares }
}

// Names are printed as they are, so none may be able to forge a line of the report.
fn check_names(file: SiteFile) {
  for name in file.neighbors.keys() + file.areas.keys() {
    if name.is_blank() or name.char_list().any(char => char.is_unsafe_to_print()) {
      fail Invalid { reason: "the name {json.quote(name)} is blank or can't be printed" }
    }
  }
}

fn check_radios(file: SiteFile) {
  for radio, others in file.neighbors {
    if not file.numbering.has(radio) { fail Invalid { reason: "the numbering leaves out {radio}" } }
    if others.has(radio) {
      fail Invalid { reason: "{radio} is listed as its own neighbor" }
    }

    for other in others { check_known(file, other, "the neighbors of {radio}") }
  }

  for radio, _ in file.numbering { check_known(file, radio, "the numbering") }
}

fn check_areas(file: SiteFile) {
  for name, area in file.areas {
    if area.radios.is_empty() { fail Invalid { reason: "the area {name} has no radios" } }
    for radio in area.radios { check_known(file, radio, "the area {name}") }
  }
}

fn check_known(file: SiteFile, radio: Str, place: Str) {
  if not file.neighbors.has(radio) {
    fail Invalid { reason: "{json.quote(radio)}, in {place}, has no entry in the neighbor map" }
  }
}

fn check_numbering(neighbors: NeighborMap, numbering: Map<Text, Number>) {
  claim succeeds == is_clash_free(neighbors.listing, numbering)

  for a, number in numbering {
    for b, other in numbering {
      if number == other and neighbors.is_near(a, b) {
        fail Invalid { reason: "the numbering gives {number} to {a} and {b}, which are nearby" }
      }
    }
  }
}
