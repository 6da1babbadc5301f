// The loan of a spare, and the way on from it to the borrower's new number. Every run uses these,
// with or without a window.
part of planner

pub fn is_loan(site: Site, change: Change) -> Bool { change.to != new_number(site, change.radio) }

// The change at this position, or a later one to the same radio, gives it the number.
spec fn is_taken_to(changes: [Change], at: Int, number: Number) -> Bool {
  any later in at..changes.size {
    0 <= at and changes[later].radio == changes[at].radio and changes[later].to == number
  }
}

// Each radio that these changes move ends on its new number.
pub spec fn repays_every_loan(site: Site, changes: [Change]) -> Bool {
  every at, change in changes {
    site.numbering.get(change.radio) is some(number) and is_taken_to(changes, at, number)
  }
}

// Whether the change takes its radio to its new number, or else out of a circular wait, as the
// first step of a `way` to that number that can still be followed.
pub fn is_useful(site: Site, radios: Radios, change: Change, way: [Change]) -> Bool {
  if not is_loan(site, change) { return true }
  deadlocked(find_waits(site, radios, Set())).has(change.radio)
    and way.first() == change
    and way.any(later => later.radio == change.radio and not is_loan(site, later))
    and can_make(site, radios, way)
}

// Whether these changes could still be made, in this order.
pub fn can_make(site: Site, radios: Radios, changes: [Change]) -> Bool {
  var after = copy radios
  for change in changes {
    if radio_named(after, change.radio) != Radio { number: change.from } { return false }
    if not safety.allows(site, after, change) { return false }
    after[change.radio] = Radio { number: change.to }
  }

  true
}

// If the first of these changes is a loan, returns it with the later ones that take its radio on to
// its new number. Any radio that borrows a spare meanwhile has to be taken on too.
pub fn way_on(site: Site, changes: [Change]) -> List<Change> {
  var borrowers = List<Text>()
  for at, change in changes {
    borrowers.retain(radio => radio != change.radio)
    if is_loan(site, change) { borrowers.push(change.radio) }
    if borrowers.is_empty() { return needed_for_loans(site, changes[..at + 1]) }
  }

  panic("a plan takes each of its borrowers on to its new number")
}

// Keeps the borrowers' changes, and each change that frees the number of a later one that's kept.
fn needed_for_loans(site: Site, changes: [Change]) -> List<Change> {
  borrowers = Set.of(changes.filter(change => is_loan(site, change)).map(change => change.radio))
  var kept = List<Change>()
  for change in reverse changes {
    is_needed = borrowers.has(change.radio)
      or kept.any(
        later => later.to == change.from and site.neighbors.is_near(later.radio, change.radio)
      )
    if is_needed { kept.push(change) }
  }

  kept.reversed()
}
