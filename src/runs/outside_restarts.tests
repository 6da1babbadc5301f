// Someone else restarts a radio, perhaps onto an unknown number.
import server/scenarios { Peers, read_file, run_command, set_peer, start_command, wait, write_file }
import ../factory { Display, Factory }
import ../main { in_factory }
import ../site
import ../worlds { Area, World, row }
import ./helpers {
  Position, apply, changes_made, leave_unconfirmed, lines, plan, printed_changes,
  set_changes_response,
}
import ./sites { four_in_a_row }

with scenarios
with Peers = Factory {}

test "a radio isn't given the number that someone else is moving a nearby one to" {
  in_factory(four_in_a_row(), () => {
    Peers.outside_restart(0, 7, Clock.now(), 5m)
    run = run_command(apply)
    expect printed_changes(run) == ["d: 4 -> 8", "a: 7 -> 1", "c: 3 -> 7"]
    expect run.exit_code == 0 and changes_made() == "d8 a1 c7"
  })
}

test "apply makes the other changes, waits for the restart, and then replans" {
  in_factory(four_in_a_row(), () => {
    Peers.outside_restart(0, 1, Clock.now(), 5m)
    process = start_command(apply)
    expect process.wait_for_exit(8m) == 0
    expect process.stdout() == lines([
      "Plan: 1 change",
      "d: 4 -> 8",
      "  confirmed",
      "Waiting for a to return",
      "Replanned from the actual state: 1 change",
      "c: 3 -> 7",
      "  confirmed",
      "Every radio has its new number.",
    ])
  })
}

test "plan and apply say which restart a radio is still held up by" {
  in_factory(four_in_a_row(), () => {
    Peers.outside_restart(0, 7, Clock.now(), 24h)
    remaining = lines([
      "  a: is on 1 and needs 1, but has an unconfirmed change, which reserves 1",
      "  c: is on 3 and needs 7, but waits for a, which is restarting onto an unknown number",
    ])
    preview = start_command(plan)
    expect preview.wait_for_exit(1s) == 1
    expect preview.stdout() == "Plan: 1 change\n  d: 4 -> 8\nWould remain:\n{remaining}"

    run = run_command(apply)
    expect run.stdout.ends_with("Remaining:\n{remaining}")
    expect run.exit_code == 1 and changes_made() == "d8"
  })
}

test "a radio that has a pending number, or is down, holds only its known numbers" {
  in_factory(four_in_a_row(), () => {
    (display, exit_code) = each((Display { shows_pending: true }, 1), (Display { look: :down }, 0))
    Peers.display = display
    Peers.outside_restart(0, 9, Clock.now(), 24h)
    expect start_command(apply).wait_for_exit(4m) == exit_code and changes_made() == "c7 d8"
  })
}

test "a restart that ends with its radio down stops holding up the others" {
  in_factory(four_in_a_row(), () => {
    Peers.radios[0].fate = :never_returns
    Peers.outside_restart(0, 9, Clock.now(), 5m)
    expect run_command(apply).exit_code == 0 and changes_made() == "d8 c7"
  })
}

test "a radio's own obstacle comes first, and no restart is waited for on its behalf" {
  (state, reason) =
    each(("down", "isn't live"), ("live", "is the last live radio in the working area Hall0"))
  area = Area { radios: [2], working: state == "live" }
  in_factory(World { ..four_in_a_row(), areas: [area] }, () => {
    Peers.radios[2].state = state
    Peers.outside_restart(0, 7, Clock.now(), 24h)
    process = start_command(each(plan, apply))
    expect process.wait_for_exit(3m) == 1
    expect process.stdout().ends_with("  c: is on 3 and needs 7, but {reason}\n")
  })
}

test "a restart that leaves a radio last in its area is waited for only if it's nearby" {
  (partner, exit_code, changes) = each((2, 0, "d8 c7"), (3, 1, ""))
  world = row([1, 2, 3, 4], [1, 2, if partner == 2 { 7 } else { 3 }, 8])
  in_factory(World { ..world, areas: [Area { radios: [0, partner] }] }, () => {
    Peers.outside_restart(0, 1, Clock.now(), 5m)
    expect run_command(apply).exit_code == exit_code and changes_made() == changes
  })
}

test "several restarts are waited for one timeout in all, apart from the time that changes take" {
  world = World { numbers: [1, 2, 1, 2], numbering: [1, 3, 1, 3], pairs: [(0, 1), (2, 3)] }
  (c_takes, exit_code, changes) = each((11m, 0, "b3 d3"), (13m, 1, "b3"))
  in_factory(world, () => {
    Peers.outside_restart(0, 1, Clock.now(), 6m)
    Peers.outside_restart(2, 1, Clock.now(), c_takes)
    expect run_command(apply).exit_code == exit_code and changes_made() == changes
  })
}

test "an earlier run's request is sent again once the restart is over, and not before" {
  // Until c's request has had its time, d can't go first.
  (takes, ends_within, exit_code, changes) =
    each((2m, 6m, 0, "c7 d8"), (15m, 18m, 0, "d8 c7"), (24h, 23m, 1, "d8"))
  in_factory(four_in_a_row(), () => {
    leave_unconfirmed("c", 3, 7)
    Peers.outside_restart(0, 1, Clock.now(), takes)
    expect start_command(apply).wait_for_exit(ends_within) == exit_code
    expect changes_made() == changes
  })
}

test "a request that's held up waits for its number, if the restart takes that" {
  in_factory(four_in_a_row(), () => {
    leave_unconfirmed("c", 3, 7)
    Peers.outside_restart(0, 7, Clock.now(), each(2m, 15m))
    expect run_command(apply).exit_code == 0 and Peers.changes.sorted() == ["a1", "c7", "d8"]
  })
}

test "a request that's held up, and has had its time, doesn't delay the other changes" {
  in_factory(row([1, 2, 3, 4], [1, 2, 7, 4]), () => {
    Peers.radios[2].fate = :is_held_up
    expect run_command(apply).exit_code == 1

    Peers.radios[2].fate = :returns
    write_file("site.json", four_in_a_row().site_file())
    Peers.outside_restart(0, 1, Clock.now(), 5m)
    expect start_command(apply).wait_for_exit(8m) == 0 and changes_made() == "d8 c7"
  })
}

test "a request that's being repeated stops for a restart that begins meanwhile" {
  in_factory(four_in_a_row(), () => {
    (status, changes) = each((429, "d8 c7"), (500, "c7 d8"))
    set_changes_response(:status(status))
    process = start_command(apply)
    wait(45s)
    Peers.outside_restart(0, 1, Clock.now(), 5m)
    set_peer("controller", :ok)
    expect process.wait_for_exit(10m) == 0 and changes_made() == changes
  })
}

data OutsideRestart { radio: Position, number: Position, after_polls: Position }

// The fake controller fails this test at any clash, and at any request near such a restart.
test "any factory stays safe during other people's restarts, and the other radios are finished" (
  seed: u64,
  restarts: List<OutsideRestart>,
  in_doubt: Position?,
  shows_new_number: Bool,
) {
  spares = List.filled_by(10, at => site.Number(20 + at))
  world = World { ..worlds.generated(seed), areas: [], spares }
  size = world.numbers.size
  in_factory(world, () => {
    Peers.display.shows_new_number = shows_new_number
    if in_doubt.map(radio => radio % size) is some(radio) {
      leave_unconfirmed(worlds.name(radio), world.numbers[radio], 40)
    }

    process = start_command(apply)
    var restarted = Set<Int>(), undone = Set<Int>()
    for restart in restarts.first_items(3) {
      wait(31s * restart.after_polls)
      radio = restart.radio % size

      // A radio with a change in the journal is taken to be restarting for that change.
      saved = read_file("state/journal.json") else ""
      if not saved.contains("\"{worlds.name(radio)}\"") and restarted.add(radio) {
        if Peers.radios[radio].revision > 0 { undone.add(radio) }
        Peers.outside_restart(radio, restart.number, Clock.now(), 160s)
      }
    }

    expect process.wait_for_exit(3h) is 0 | 1

    // A radio whose change was undone isn't restarted again, so others may be left waiting for it.
    numbers = Peers.radios.map(radio => site.Number(radio.number))
    for radio, number in world.numbering {
      is_blocked = world.waited_for(radio, numbers).any(other => undone.has(other))
      expect numbers[radio] == number or restarted.has(radio) or is_blocked
    }
  })
}
