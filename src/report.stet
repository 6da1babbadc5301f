// Words the plan, and what remains to be done.
import ./planner { Finding, Findings, radio_named }
import ./safety { Change, Radios }
import ./site { Number, Site }
import ./timing { Timing }

pub fn describe(site: Site, change: Change) -> Text {
  is_borrowed = site.spares.has(change.to) and site.numbering.get(change.radio) != change.to
  note = if is_borrowed { " (spare)" } else { "" }
  "{change.radio}: {change.from} -> {change.to}{note}"
}

pub fn count_changes(changes: [Change]) -> Text { changes.size.with_noun("change", "changes") }

pub fn time_needed(timing: Timing, changes: [Change]) -> Text {
  subject = if changes.size == 1 { "The" } else { "All" }
  minutes = timing.minutes_for(changes.size).with_noun("minute", "minutes")
  "{subject} {count_changes(changes)} would need {minutes}."
}

// Returns a line for each radio that isn't confirmed on its new number, or went down after a
// change.
pub fn remaining(
  site: Site,
  radios: Radios,
  failed: Set<Text>,
  went_down: Set<Text>,
  findings: Findings,
) -> List<Text> {
  claim result.is_empty() == every name, number in site.numbering {
    radios.get(name) is some(radio)
      and radio.number == number
      and radio.reserved.size == 0
      and not went_down.has(name)
  }

  deadlocked = Set.of(planner.deadlocked(planner.find_waits(site, radios, failed)))
  var lines = List<Text>()
  for name, number in site.numbering {
    radio = radio_named(radios, name)
    if radio.number == number and radio.reserved.is_empty() {
      if went_down.has(name) {
        lines.push("{name}: is on {number}, but went down after its change")
      }

      continue
    }

    reason = if planner.obstacle(site, radios, failed, name) is some(obstacle) {
      describe_obstacle(obstacle, radio.reserved)
    } else {
      circle = if deadlocked.has(name) { describe_circle(findings.get(name)) } else { "" }
      describe_wait(safety.nearby_holders(site, radios, name, number), circle)
    }

    lines.push("{name}: is on {radio.number} and needs {number}, but {reason}")
  }

  lines
}

fn describe_obstacle(obstacle: planner.Obstacle, reserved: [Number]) -> Text {
  match obstacle {
    :unconfirmed => {
      numbers = Set.of(reserved).keys().map(number => "{number}").join(" and ")
      "has an unconfirmed change, which reserves {numbers}"
    }
    :down => "isn't live"
    :failed => "its last change failed"
    :last_live(area) => "is the last live radio in the working area {area}"
    :unknown_restart(other) => "waits for {other}, which is restarting onto an unknown number"
  }
}

fn describe_wait(holders: [Text], circle: Str) -> Text {
  if holders.is_empty() { return "its turn hasn't come" }
  "waits for {holders.join(" and ")}{circle}"
}

fn describe_circle(finding: Finding?) -> Text {
  match finding {
    some(:needs_spare) => ", in a circle that needs a spare"
    some(:too_long(changes)) =>
      ", in a circle whose {changes.with_noun("change", "changes")} don't fit the window"
    none => ", in a circle whose turn hasn't come"
  }
}

pub fn section(title: Str, lines: [Text]) -> Text {
  title + lines.map(line => "\n  {line}").join("")
}
