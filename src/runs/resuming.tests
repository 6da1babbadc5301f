// A run that follows one that was stopped, killed or left with an unconfirmed change.
import server/scenarios { Peers, run_command, start_command, wait, write_file }
import ../factory { Drift, Factory, FakeRadio, Fate, each_display }
import ../main { in_factory }
import ../worlds { Area, World, row }
import ./helpers {
  apply, changes_made, entry, kill_during_first_restart, leave_unconfirmed, plan,
  set_changes_response, write_journal,
}
import ./sites { swap_world }

with scenarios
with Peers = Factory {}

test "Ctrl-C reports what remains, and the next run carries on" {
  in_factory(swap_world(), () => {
    // The signal comes either during the first restart, or while its request is unanswered.
    set_changes_response(each(:ok, :slow(8s)))
    process = start_command(apply)
    wait(5s)
    process.signal(:int)
    expect process.wait_for_exit(1s) == 130 and process.stderr() == "renumber: interrupted\n"
    expect process.stdout().contains("has an unconfirmed change, which reserves 1 and 9")
    expect run_command(apply).exit_code == 0 and changes_made() == "a9 b1 a2"
  })
}

test "a run that follows a kill waits for the restart that's under way, however it's shown" {
  in_factory(row([1, 2], [3, 4]), () => {
    fate = each(Fate.returns, :never_returns)
    Peers.display = each_display()
    Peers.radios[0].fate = fate
    kill_during_first_restart()
    expect run_command(apply).exit_code == if fate is :returns { 0 } else { 1 }
    expect changes_made() == "a3 b4"
  })
}

test "a run that's killed with a spare on loan is finished by the next" {
  world = World {
    numbers: [0, 1, 3, 2, 0, 1, 1, 3, 0],
    numbering: [1, 0, 2, 0, 1, 3, 3, 1, 2],
    pairs: [(1, 0), (2, 0), (3, 2), (4, 3), (5, 2), (6, 3), (7, 6), (8, 6)],
    spares: [30],
  }

  in_factory(world, () => {
    expect run_command(plan).exit_code == 0
    kill_during_first_restart()
    expect changes_made().ends_with("30")
    expect run_command(apply).exit_code == 0 and Peers.is_renumbered()
  })
}

test "every radio in a journal that says nothing of waits is waited for" {
  in_factory(row([1, 2, 3], [4, 5, 6]), () => {
    Peers.display.look = :down
    Peers.restart(0, 4, Clock.now())
    journal = `
      {"unconfirmed": [
        {"radio": "a", "from": 1, "to": 4, "revision": 0},
        {"radio": "b", "from": 2, "to": 5, "revision": 0}
      ]}
      `
    write_file("state/journal.json", journal)
    run = run_command(apply)
    expect run.stdout.contains("b: 2 -> 5\n  waiting for an earlier change to a\n  confirmed\n")
    expect run.exit_code == 0 and changes_made() == "a4 b5 c6"
  })
}

test "a radio that's down isn't waited for again once it has run out of time" {
  in_factory(row([1, 2], [3, 4]), () => {
    Peers.radios[0].fate = :never_returns
    expect run_command(apply).exit_code == 1

    write_file("site.json", row([1, 2], [3, 5]).site_file())
    expect start_command(apply).wait_for_exit(2m) == 1 and changes_made() == "a3 b4 b5"
  })
}

test "a run with a longer timeout waits for a radio that an earlier run gave up on" {
  in_factory(row([1, 2], [3, 2]), () => {
    Peers.display.look = :down
    expect run_command("apply site.json --state state --timeout 5s").exit_code == 1

    write_file("site.json", row([1, 2], [3, 4]).site_file())
    expect run_command(apply).exit_code == 0 and changes_made() == "a3 b4"
  })
}

test "a change that never arrived is sent again from whichever number its radio has now" {
  in_factory(row([1], [5]), () => {
    Peers.display = each_display()
    Peers.radios[0].fate = :is_held_up
    Peers.drift = Drift { after_reads: 3, radio: 0, number: 3 }
    expect run_command(apply).exit_code == 1

    number = each(1, 3, 4)
    Peers.radios[0] = FakeRadio { number, fate: :never_returns }
    run = run_command(apply)
    expect run.stdout.starts_with("Resuming a change from an earlier run\na: {number} -> 5\n")
    expect run.stdout.count("Resuming") == 1 and changes_made() == "a5"
  })
}

test "a change that never arrived is sent again, but not to an area's last live radio" {
  world = World { ..row([1, 2], [3, 2]), areas: [Area { radios: [0, 1] }] }
  in_factory(world, () => {
    leave_unconfirmed("a", 1, 3)
    Peers.radios[1].state = "down"
    expect run_command(apply).exit_code == 1 and changes_made() == ""

    Peers.radios[1].state = "live"
    expect run_command(apply).exit_code == 0 and changes_made() == "a3"
  })
}

test "a radio that rolls back a resumed change isn't restarted again until the next run" {
  in_factory(row([1], [2]), () => {
    leave_unconfirmed("a", 1, 2)
    Peers.radios[0].fate = :rolls_back
    expect run_command(apply).stdout.ends_with("needs 2, but its last change failed\n")
    expect changes_made() == "a2"

    Peers.radios[0].fate = :returns
    expect run_command(apply).exit_code == 0 and changes_made() == "a2 a2"
  })
}

// How far an earlier run got with a radio's change.
type Progress = not_asked | in_doubt | begun

test "no radio gets a second restart in the run that sees it fail, whichever run asked for it" {
  in_factory(row([1, 2, 3], [4, 5, 6]), () => {
    fate = each(Fate.rolls_back, :forgets)
    var entries = List<Text>()
    for radio in 0..2 {
      Peers.radios[radio].fate = fate
      progress = each(Progress.all)
      if progress is :begun { Peers.restart(radio, radio + 4, Clock.now()) }
      if progress is not :not_asked {
        entries.push(entry(worlds.name(radio), radio + 1, radio + 4))
      }
    }

    write_journal(entries)
    expect run_command(apply).exit_code == 1
    expect Peers.changes.sorted() == ["a4", "b5", "c6"]
  })
}

test "an unconfirmed change to a radio that has left the site is in nobody's way" {
  in_factory(swap_world(), () => {
    leave_unconfirmed("gone", 1, 9)
    expect run_command(apply).exit_code == 0
  })
}
