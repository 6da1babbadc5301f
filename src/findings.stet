// Works out why a search left each circle, for the report.
part of planner

// No spare breaks the circle, or its changes don't fit the window.
pub type Finding = needs_spare | too_long(changes: Int)

// The finding for each radio of those circles. Nothing is known against any other circle.
pub type Findings = Map<Text, Finding>

// A search's own findings come first. Another's only count for the radios that it says nothing of.
pub fn filled_in(own: Findings, other: Findings) -> Findings {
  var findings = copy other
  for name, finding in own { findings[name] = finding }
  findings
}

// Returns the findings of a search that ended on this draft, given those for the circles that it
// skipped. The circles that are left need a spare, unless a skipped one may be what's keeping a
// nearby radio on a spare. To tell for sure would take another search, which Ctrl-C has to wait
// for.
fn Draft.final_findings(self, site: Site, skipped: Findings = Map()) -> Findings {
  left = deadlocked(@waits)
  excused = @held_up_by(site, skipped.keys(), left)
  var findings = copy skipped
  for name in left {
    if not excused.has(name) { findings[name] = :needs_spare }
  }

  findings
}

// Returns these radios, those that they hold up, and so on. A radio holds up those that wait for
// it. If it's on a spare, it may also hold up any nearby one of `in_circles`, which could borrow
// that.
fn Draft.held_up_by(self, site: Site, names: [Text], in_circles: [Text]) -> Set<Text> {
  if names.is_empty() { return Set() }

  var waiters = Map<Text, List<Text>>()
  for name, holders in @waits {
    for holder in holders { waiters.get_or_insert(holder, []).push(name) }
  }

  var reached = Set<Text>(), holders = copy names
  while holders.pop() is some(holder) {
    if not reached.add(holder) { continue }
    if waiters.get(holder) is some(waiting) { holders.extend(waiting) }
    if site.spares.has(radio_named(@radios, holder).number) {
      holders.extend(in_circles.filter(name => site.neighbors.is_near(name, holder)))
    }
  }

  reached
}
