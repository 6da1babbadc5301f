// How `apply` makes its changes, and replans when a radio doesn't do as it's asked.
import server/scenarios { CommandResult, Peers, run_command, start_command, wait }
import ../factory { Drift, Factory, Fate, each_display }
import ../main { in_factory }
import ../worlds { Area, World, row }
import ./helpers { apply, changes_made, lines, plan }
import ./sites { swap_world }

with scenarios
with Peers = Factory {}

test "apply makes the changes one by one, and a second run has nothing to do" {
  in_factory(swap_world(), () => {
    Peers.display = each_display()
    stdout = lines([
      "Plan: 3 changes",
      "a: 1 -> 9 (spare)",
      "  confirmed",
      "b: 2 -> 1",
      "  confirmed",
      "a: 9 -> 2",
      "  confirmed",
      "Every radio has its new number.",
    ])
    expect run_command(apply) == CommandResult { stdout }
    expect run_command(apply).stdout == "Plan: 0 changes\nEvery radio has its new number.\n"
    expect changes_made() == "a9 b1 a2" and Peers.is_renumbered()
  })
}

test "when a radio fails to return, the others avoid its numbers and its area's last radio" {
  world = row([1, 2, 3, 4, 5], [2, 1, 4, 3, 6], [8, 9])
  in_factory(World { ..world, areas: [Area { radios: [0, 1] }] }, () => {
    Peers.display = each_display()
    Peers.radios[0].fate = :never_returns
    shown = if Peers.display.shows_new_number { 8 } else { 1 }
    stdout = lines([
      "Plan: 7 changes",
      "e: 5 -> 6",
      "  confirmed",
      "a: 1 -> 8 (spare)",
      "  not confirmed in time, so both numbers stay reserved",
      "Replanned from the actual state: 3 changes",
      "c: 3 -> 9 (spare)",
      "  confirmed",
      "d: 4 -> 3",
      "  confirmed",
      "c: 9 -> 4",
      "  confirmed",
      "Remaining:",
      "  a: is on {shown} and needs 2, but has an unconfirmed change, which reserves 1 and 8",
      "  b: is on 2 and needs 1, but is the last live radio in the working area Hall0",
    ])
    expect run_command(apply) == CommandResult { exit_code: 1, stdout }

    Peers.radios[0].fate = :returns  // Someone has repaired it.
    expect run_command(apply).exit_code == 0
    expect changes_made() == "e6 a8 c9 d3 c4 b1 a2"
  })
}

test "a radio that never returns keeps its old number reserved, and isn't taken for done" {
  in_factory(row([1, 2], [5, 1]), () => {
    Peers.display = each_display()
    Peers.radios[0].fate = :never_returns
    for _ in 0..2 {
      run = run_command(apply)
      expect run.stdout.contains("needs 5, but has an unconfirmed change, which reserves 1 and 5\n")
      expect run.exit_code == 1 and changes_made() == "a5"
    }
  })
}

test "a radio that returns late is taken back into the plan" {
  in_factory(row([1, 2, 3, 4, 5], [2, 1, 3, 5, 4], [9]), () => {
    Peers.display = each_display()
    Peers.radios[0].fate = :returns_late
    run = run_command(apply)
    expect changes_made() == "a9 d9 b1 a2 e4 d5" and run.exit_code == 0
  })
}

test "a radio that's refused, or doesn't keep its number, is tried only once" {
  (fate, message) = each(
    (Fate.rolls_back, "failed: it came back on 3"),
    (Fate.is_refused, "failed: the controller didn't take it: status 422 it's locked"),
  )
  in_factory(row([1, 2, 3], [5, 3, 4]), () => {
    Peers.display = each_display()
    Peers.radios[2].fate = fate
    stdout = lines([
      "Plan: 3 changes",
      "a: 1 -> 5",
      "  confirmed",
      "c: 3 -> 4",
      "  {message}",
      "Replanned from the actual state: 0 changes",
      "Remaining:",
      "  b: is on 2 and needs 3, but waits for c",
      "  c: is on 3 and needs 4, but its last change failed",
    ])
    expect run_command(apply) == CommandResult { exit_code: 1, stdout }
  })
}

test "a radio that goes back to its old number later is reported, and not restarted again" {
  in_factory(row([1, 2], [3, 4]), () => {
    Peers.radios[0].fate = :forgets
    run = run_command(apply)
    expect run.stdout.ends_with("  a: is on 1 and needs 3, but its last change failed\n")
    expect changes_made() == "a3 b4" and run.exit_code == 1
  })
}

test "a radio whose number changes just before its request reserves the number that it had" {
  in_factory(row([1, 2], [5, 3]), () => {
    Peers.display.shows_new_number = true
    Peers.drift = Drift { after_reads: 1, radio: 0, number: 3 }
    Peers.radios[0].fate = :never_returns
    stdout = lines([
      "Plan: 2 changes",
      "a: 1 -> 5",
      "  not sent, because the radios have changed",
      "Replanned from the actual state: 2 changes",
      "a: 3 -> 5",
      "  not confirmed in time, so both numbers stay reserved",
      "Replanned from the actual state: 0 changes",
      "Remaining:",
      "  a: is on 5 and needs 5, but has an unconfirmed change, which reserves 3 and 5",
      "  b: is on 2 and needs 3, but waits for a",
    ])
    expect run_command(apply) == CommandResult { exit_code: 1, stdout }
  })
}

test "a number that's taken just before its request isn't given out" {
  in_factory(row([1, 2], [5, 3]), () => {
    Peers.drift = Drift { after_reads: 1, radio: 1, number: 5 }
    expect run_command(apply).exit_code == 0 and changes_made() == "b3 a5"
  })
}

test "a radio that dies by itself is no longer counted on" {
  world = World { ..row([1, 2, 3], [4, 5, 3]), areas: [Area { radios: [1, 2] }] }
  in_factory(world, () => {
    process = start_command(apply)
    wait(45s)
    Peers.radios[2].state = "down"
    expect process.wait_for_exit(1h) == 1 and changes_made() == "a4"
  })
}

test "a radio that someone else is restarting isn't taken for done" {
  in_factory(row([1, 2], [1, 2]), () => {
    Peers.restart(1, 7, Clock.now())
    run = run_command(each(plan, apply))
    expect run.exit_code == 1
    expect run.stdout.contains("b: is on 2 and needs 2, but has an unconfirmed change")

    wait(2m)
    expect run_command(apply).exit_code == 0 and changes_made() == "b7 b2"
  })
}
