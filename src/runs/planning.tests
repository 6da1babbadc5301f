// What `plan` prints, with and without a window.
import server/scenarios { CommandResult, Peers, run_command, start_command }
import ../factory { Factory }
import ../main { in_factory }
import ../worlds { Area, World, row }
import ./helpers {
  Position, apply, changes_made, entry, leave_unconfirmed, let_readings_take, lines, plan,
  plan_within, printed_changes, skipped_swap, write_journal,
}
import ./sites { only_the_swap, swap_and_two_more, swap_world, three_apart, two_circles }

with scenarios
with Peers = Factory {}

test "plan prints the changes in order" {
  in_factory(swap_world(), () => {
    stdout = lines(["Plan: 3 changes", "  a: 1 -> 9 (spare)", "  b: 2 -> 1", "  a: 9 -> 2"])
    expect run_command(plan) == CommandResult { stdout }
  })
}

test "plan says why each radio would remain" {
  world = row([1, 2, 3, 4, 5, 6, 7], [2, 1, 4, 10, 11, 12, 13])
  in_factory(World { ..world, areas: [Area { radios: [3, 4] }] }, () => {
    Peers.radios[3].state = "down"
    Peers.radios[5].pending = 20
    stdout = lines([
      "Plan: 1 change",
      "  g: 7 -> 13",
      "Would remain:",
      "  a: is on 1 and needs 2, but waits for b, in a circle that needs a spare",
      "  b: is on 2 and needs 1, but waits for a, in a circle that needs a spare",
      "  c: is on 3 and needs 4, but waits for d",
      "  d: is on 4 and needs 10, but isn't live",
      "  e: is on 5 and needs 11, but is the last live radio in the working area Hall0",
      "  f: is on 6 and needs 12, but has an unconfirmed change, which reserves 6 and 20",
    ])
    expect run_command(plan) == CommandResult { exit_code: 1, stdout }
  })
}

test "plan lists the same changes with --settle, and doesn't wait" {
  in_factory(three_apart(), () => {
    process = start_command("{plan} --timeout 10m --settle 30s")
    expect process.wait_for_exit(1s) == 0
    expect process.stdout() == "Plan: 3 changes\n  a: 1 -> 7\n  b: 2 -> 8\n  c: 3 -> 9\n"
  })
}

// ## With changes in the journal

test "plan keeps clear of both numbers of a change that the controller hasn't heard of" {
  in_factory(row([1, 2, 3], [2, 5, 9]), () => {
    leave_unconfirmed("b", 2, 9)
    stdout = lines([
      "apply would first resume these, which may restart their radios and alter the plan:",
      "  b: 2 -> 9",
      "Plan: 0 changes",
      "Would remain:",
      "  a: is on 1 and needs 2, but waits for b",
      "  b: is on 2 and needs 5, but has an unconfirmed change, which reserves 2 and 9",
      "  c: is on 3 and needs 9, but waits for b",
    ])
    expect run_command(plan) == CommandResult { exit_code: 1, stdout }
  })
}

test "plan shows an earlier run's change, which apply would send though it's no longer wanted" {
  in_factory(row([1], [1]), () => {
    leave_unconfirmed("a", 1, 9)
    expect run_command(plan).stdout.contains("  a: 1 -> 9\n")
    expect run_command(apply).exit_code == 0 and changes_made() == "a9 a1"
  })
}

test "apply begins with the change that plan prints first, and with no journal makes them all" (
  seed: u64,
  in_doubt: List<Position>,
) {
  world = worlds.generated(seed)
  in_factory(World { ..world, areas: [] }, () => {
    radios = Set.of(in_doubt.first_items(2).map(radio => radio % world.numbers.size)).keys()
    write_journal(radios.map(radio => entry(worlds.name(radio), world.numbers[radio], 20 + radio)))
    planned = printed_changes(run_command(plan))
    made = printed_changes(run_command(apply))
    expect made.first_items(1) == planned.first_items(1)
    if radios.is_empty() { expect made == planned }
  })
}

// ## In a window

test "plan lists only what fits, and says how long everything would need" {
  in_factory(swap_and_two_more(), () => {
    command = "{plan} --timeout 10m --restart-time 3m --from 2099-01-01T02:00:00Z --until"
    expect run_command("{command} 2099-01-01T03:22:00+01:00") == run_command(plan)
    expect run_command(plan).stdout.starts_with("Plan: 5 changes\n")

    stdout = lines(["Plan: 2 changes", "  c: 3 -> 7", "  d: 4 -> 8", "Would remain:"])
      + skipped_swap()
      + "All 5 changes would need 22 minutes.\n"
    expect run_command("{command} 2099-01-01T03:21:59+01:00")
      == CommandResult { exit_code: 1, stdout }
  })
}

test "one change fits in exactly the timeout, and none in less" {
  in_factory(swap_and_two_more(), () => {
    ending = lines([
      "  d: is on 4 and needs 8, but its turn hasn't come",
      "All 5 changes would need 22 minutes.",
    ])
    expect run_command(plan_within(10m)) == CommandResult {
      exit_code: 1,
      stdout: "Plan: 1 change\n  c: 3 -> 7\nWould remain:\n{skipped_swap()}{ending}",
    }

    c = "  c: is on 3 and needs 7, but its turn hasn't come\n"
    expect run_command(plan_within(10m - 1s)) == CommandResult {
      exit_code: 1,
      stdout: "Plan: 0 changes\nWould remain:\n{skipped_swap()}{c}{ending}",
    }
  })
}

test "plan skips a circle that doesn't fit, and goes on to one that does" {
  in_factory(two_circles(), () => {
    circle = "in a circle whose 4 changes don't fit the window"
    stdout = lines([
      "Plan: 3 changes",
      "  d: 4 -> 900 (spare)",
      "  e: 5 -> 4",
      "  d: 900 -> 5",
      "Would remain:",
      "  a: is on 1 and needs 2, but waits for b, {circle}",
      "  b: is on 2 and needs 3, but waits for c, {circle}",
      "  c: is on 3 and needs 1, but waits for a, {circle}",
      "All 7 changes would need 28 minutes.",
    ])
    expect run_command(plan_within(16m)) == CommandResult { exit_code: 1, stdout }
  })
}

test "the window starts now, a change takes the timeout, and the minutes are rounded up" {
  (radios, timeout, ending) = each(
    (1, "10m", "The 1 change would need 10 minutes."),
    (1, "45s", "The 1 change would need 1 minute."),
    (2, "31s", "All 2 changes would need 2 minutes."),
  )
  in_factory(row([1, 2], [3, if radios == 2 { 4 } else { 2 }]), () => {
    run = run_command("{plan} --timeout {timeout} --until {Clock.now() + 40s}")
    expect run.exit_code == 1 and run.stdout.ends_with("hasn't come\n{ending}\n")
  })
}

test "a change that apply would resume takes none of plan's window" {
  in_factory(row([1, 2], [3, 4]), () => {
    leave_unconfirmed("a", 1, 3)
    expect run_command(plan_within(10m)) == run_command(plan)
  })
}

test "plan counts the time to settle in what fits a window, and in the minutes" {
  in_factory(swap_and_two_more(), () => {
    expect run_command("{plan_within(24m)} --settle 30s") == run_command(plan)

    stdout = lines(["Plan: 2 changes", "  c: 3 -> 7", "  d: 4 -> 8", "Would remain:"])
      + skipped_swap()
      + "All 5 changes would need 24 minutes.\n"
    expect run_command("{plan_within(24m - 1s)} --settle 30s")
      == CommandResult { exit_code: 1, stdout }

    // The time to settle is also added to a restart time that's left out.
    expect run_command("{plan} --settle 30s --until {Clock.now() + 1m}").stdout
      .ends_with("All 5 changes would need 52 minutes.\n")
  })
}

test "plan allows no time for a slow controller's readings" {
  in_factory(only_the_swap(), () => {
    let_readings_take(8s)
    expect run_command(plan_within(16m)).exit_code == 0
  })
}
