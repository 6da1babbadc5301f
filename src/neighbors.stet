// The neighbor map, which says which radios are too near each other to share a number.

// Each radio's neighbors, as the engineers wrote them. A pair need only be listed on one side.
pub type Listing = Map<Text, List<Text>>

spec fn lists(listing: Listing, radio: Text, other: Text) -> Bool {
  listing.get(radio) is some(others) and others.has(other)
}

spec fn are_neighbors(listing: Listing, a: Text, b: Text) -> Bool {
  lists(listing, a, b) or lists(listing, b, a)
}

// One radio is the other's neighbor, or its neighbor's neighbor.
pub spec fn are_near(listing: Listing, a: Text, b: Text) -> Bool {
  a != b
    and (are_neighbors(listing, a, b) or any between: Text {
      are_neighbors(listing, a, between) and are_neighbors(listing, between, b)
    })
}

type Links = Map<Text, Set<Text>>

spec fn is_linked(links: Links, a: Text, b: Text) -> Bool {
  links.get(a) is some(others) and others.has(b)
}

// `links` has each listed pair in both directions.
pub type NeighborMap { pub readonly listing: Listing, links: Links }
  claim every a: Text, b: Text { is_linked(@links, a, b) == are_neighbors(@listing, a, b) }

pub fn NeighborMap.new(listing: Listing) -> NeighborMap {
  claim identical(result.listing, listing)

  var links = Links()
  for radio, others in listing {
    invariant every a: Text, b: Text {
      is_linked(links, a, b)
        == ((not _rest.has(a) and lists(listing, a, b))
          or (not _rest.has(b) and lists(listing, b, a)))
    }

    link_all(edit links, radio, others)
  }

  NeighborMap { listing, links }
}

fn link_all(edit links: Links, radio: Text, others: [Text]) {
  claim every a: Text, b: Text {
    is_linked(links, a, b)
      == (is_linked(old links, a, b)
        or (a == radio and others.has(b))
        or (b == radio and others.has(a)))
  }

  for at, other in others {
    // The links so far are the old ones, and both directions of each neighbor that has been passed.
    invariant every a: Text, b: Text {
      is_linked(links, a, b)
        == (is_linked(old links, a, b)
          or (a == radio and others[..at].has(b))
          or (b == radio and others[..at].has(a)))
    }

    link(edit links, radio, other)
    link(edit links, other, radio)
  }
}

fn link(edit links: Links, from: Text, to: Text) {
  claim every a: Text, b: Text {
    is_linked(links, a, b) == (is_linked(old links, a, b) or (a == from and b == to))
  }

  _ = links.get_or_insert(from, Set()).add(to)
}

pub fn NeighborMap.is_near(self, a: Text, b: Text) -> Bool {
  claim result == are_near(@listing, a, b)

  around_a = @links.get(a) else return false
  around_b = @links.get(b) else return false
  a != b and (around_a.has(b) or around_a.has_any(around_b))
}
