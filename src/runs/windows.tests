// How `apply` keeps to a maintenance window. loans.tests has the circles in one.
import server/scenarios {
  CommandResult, Peers, peer_address, read_file, run_command, set_peer, start_command, wait,
}
import ../factory { Factory, Fate }
import ../main { in_factory }
import ../worlds { Area, World, row }
import ./helpers {
  Minutes, apply_within, changes_made, closing, empty_journal, idling, leave_unconfirmed, lines,
  lines_on_settling, plan, plan_within, printed_changes, set_changes_response, settling,
  timed_apply, with_idle_areas,
}
import ./sites { five_apart, four_in_a_row, store_world, swap_and_two_more, three_apart }

with scenarios
with Peers = Factory {}

test "apply goes by the time that's really left" {
  in_factory(five_apart(), () => {
    Peers.restarts_take = 4m
    run = run_command(apply_within(20m))
    expect run.exit_code == 1 and changes_made() == "a9 b9 c9"
    expect run.stdout.ends_with(
      closing + lines([
        "Remaining:",
        "  d: is on 1 and needs 9, but its turn hasn't come",
        "  e: is on 1 and needs 9, but its turn hasn't come",
      ])
    )
  })
}

test "a run whose restarts are quick finishes, and doesn't say that the window is closing" {
  in_factory(five_apart(), () => {
    Peers.restarts_take = 2m
    run = run_command(apply_within(20m))
    expect run.exit_code == 0 and Peers.is_renumbered() and not run.stdout.contains("Stopped")
  })
}

test "a request that the controller is too busy for is given up when the window closes" {
  in_factory(row([1], [2]), () => {
    set_changes_response(:status(429))
    process = start_command(apply_within(12m))
    wait(2m + 10s)
    set_peer("controller", :ok)
    expect process.wait_for_exit(1m) == 1 and Peers.asked.is_empty()
    expect process.stdout().contains("a: 1 -> 2\n  not sent, because the window is closing\n")
    expect process.stdout()
      .ends_with("{closing}Remaining:\n  a: is on 1 and needs 2, but its turn hasn't come\n")
    expect read_file("state/journal.json") == empty_journal(peer_address("controller"))
  })
}

test "a request in doubt is repeated only while the timeout is left, and then gets all of it" {
  in_factory(row([1], [2]), () => {
    Peers.radios[0].fate = :is_held_up
    began = Clock.now()
    run = run_command(apply_within(11m + 10s))
    expect run.exit_code == 1 and Peers.asked == [0, 0, 0] and Clock.now() - began >= 11m + 30s
    expect run.stdout.contains(closing) and run.stdout.ends_with("which reserves 1 and 2\n")
  })
}

test "a run that leaves nothing unsent doesn't blame the window" {
  in_factory(row([1], [2]), () => {
    Peers.radios[0].fate = each(Fate.never_returns, :rolls_back)
    run = run_command(apply_within(11m))
    expect run.exit_code == 1 and not run.stdout.contains("Stopped")
  })
}

test "a run that has also lost its limit of radios only says that" {
  in_factory(five_apart(), () => {
    Peers.radios[0].fate = :never_returns
    run = run_command("{apply_within(15m)} --max-lost 1")
    expect run.exit_code == 1 and run.stdout.count("Stopped") == 1
    expect run.stdout.contains("Stopped, because 1 radio was lost.\n")
  })
}

test "nothing is sent, or left reserved, if saving the journal uses up the time" {
  in_factory(row([1], [2]), () => {
    scenarios.set_disk_fault(:slow(2s))
    run = run_command(apply_within(10m + Duration.from_seconds(each(1..30))))
    expect run.exit_code == if Peers.asked.is_empty() { 1 } else { 0 }
    expect not (read_file("state/journal.json") else "").contains("radio")
  })
}

test "the window ends by the machine's clock, even if that's set forward" {
  in_factory(five_apart(), () => {
    process = start_command(apply_within(2h))
    wait(45s)
    scenarios.move_clock(2h)
    expect process.wait_for_exit(5m) == 1 and changes_made() == "a9"
  })
}

test "the wait for someone else's restart ends once nothing more could be sent" {
  (left, lasts, is_cut_short) = each((9m, 0s, true), (12m, 2m, true), (1h, 10m, false))
  in_factory(row([1, 2], [1, 7]), () => {
    Peers.outside_restart(0, 1, Clock.now(), 24h)
    began = Clock.now()
    run = run_command(apply_within(left))
    expect lasts <= Clock.now() - began <= lasts + 31s
    expect run.exit_code == 1 and Peers.asked.is_empty()
    expect run.stdout.contains(closing) == is_cut_short
    expect run.stdout.ends_with("but waits for a, which is restarting onto an unknown number\n")
  })
}

test "a request that was held up is only sent again if the timeout is still left" {
  (takes, exit_code, changes) = each((1m, 0, "b7"), (3m, 1, ""), (15m, 1, ""))
  in_factory(row([1, 2], [1, 7]), () => {
    leave_unconfirmed("b", 2, 7)
    Peers.outside_restart(0, 1, Clock.now(), takes)
    run = run_command(apply_within(12m))
    expect run.exit_code == exit_code and changes_made() == changes
    expect run.stdout.contains(closing) == (exit_code == 1)
  })
}

test "if every change takes just its usual time, apply makes the changes that plan lists" (
  seed: u64,
  is_idle: (Bool, Bool),
  left: Minutes,
) {
  (world, idle) = with_idle_areas(seed, is_idle)
  in_factory(world, () => {
    Peers.restarts_take = 3m - 1s
    options = idling(world, idle)
    planned = run_command("{plan_within(1m * left + 30s)} {options}")
    run = run_command("{apply_within(1m * left + 30s)} {options}")
    steps = planned.stdout.lines().filter(line => line.contains("->")).map(line => line.trim())
    expect run.stdout.lines().filter(line => line.contains("->")) == steps
    expect run.exit_code == planned.exit_code
    expect run.stdout.contains(closing) == planned.stdout.contains("would need")
  })
}

// ## With time to settle

test "a run doesn't wait to settle if the window would have closed by then" {
  (left, changes) = each((14m, "a7"), (15m + 10s, "a7 b8"))
  in_factory(three_apart(), () => {
    Peers.until = Clock.now() + left
    (run, times) = timed_apply("--settle 3m --restart-time 2m --until {Clock.now() + left}")
    expect run.exit_code == 1 and changes_made() == changes and run.stdout.contains(closing)
    expect times == if left == 14m { [0, 120] } else { [0, 300, 420] }
    expect lines_on_settling(run).size == Peers.changes.size - 1
    expect printed_changes(run).size == Peers.changes.size
  })
}

test "someone else's restart isn't waited for if the window closes before the floor settles" {
  in_factory(four_in_a_row(), () => {
    Peers.outside_restart(0, 1, Clock.now(), 3m)
    (run, times) = timed_apply("--settle 5m --until {Clock.now() + 15m}")
    expect run.exit_code == 1 and times == [0, 120]
    expect run.stdout.contains(closing) and not run.stdout.contains("Waiting")
  })
}

type SettleMinutes = Int where 1 <= it <= 4

test "if every change takes just its usual time and settles, apply makes what plan lists" (
  seed: u64,
  left: Minutes,
  settle: SettleMinutes,
) {
  in_factory(worlds.generated(seed), () => {
    Peers.restarts_take = 3m - 1s
    planned = run_command("{plan_within(1m * left + 30s)} --settle {settle}m")
    run = run_command("{apply_within(1m * left + 30s)} {settling(1m * settle)}")
    expect printed_changes(run) == printed_changes(planned) and run.exit_code == planned.exit_code
  })
}

// ## Idle areas

const last_in_store =
  "  b: is on 5 and needs 6, but is the last live radio in the working area Store\n"

test "without --idle, a window leaves an area's only radio alone, and gives no minutes" {
  in_factory(store_world(), () => {
    stdout = "Plan: 2 changes\n  a: 3 -> 7\n  c: 6 -> 9\nWould remain:\n{last_in_store}"
    expect run_command(plan_within(13m)) == CommandResult { exit_code: 1, stdout }
  })
}

test "a radio is only restarted if each area that relies on it is idle, and only in that run" {
  var world = store_world()
  world.areas.push(Area { radios: [1], name: "Dock" })
  in_factory(world, () => {
    expect run_command("{plan_within(1h)} --idle Store --idle Dock").exit_code == 0
    expect run_command("{apply_within(1h)} {idling(world, ["Dock"])}").stdout
      .ends_with(last_in_store)
    run = run_command("{apply_within(1h)} {idling(world, ["Store"])}")
    expect run.exit_code == 1 and run.stdout.ends_with("in the working area Dock\n")
    expect Peers.changes.sorted() == ["a7", "c9"]

    expect run_command("{apply_within(1h)} {idling(world, ["Store", "Dock"])}").exit_code == 0
    expect Peers.is_renumbered() and read_file("site.json") == world.site_file()
  })
}

test "a request in doubt to an area's only radio is only sent again in an idle window that has room" {
  world = World { ..store_world(), numbers: [7, 5, 9] }
  in_factory(world, () => {
    Peers.radios[1].fate = :is_held_up
    expect run_command("{apply_within(1h)} {idling(world, ["Store"])}").exit_code == 1

    Peers.radios[1].fate = :returns
    Peers.asked.clear()
    for (left, idle) in [(9m, "--idle Store"), (1h, "")] {
      run = run_command("{apply_within(left)} {idle}")
      expect run.exit_code == 1 and run.stdout.ends_with("which reserves 5 and 6\n")
      expect run.stdout.contains(closing) == (left == 9m) and Peers.asked.is_empty()
    }

    expect run_command("{apply_within(1h)} --idle Store").exit_code == 0 and changes_made() == "b6"
  })
}

test "a radio that only --idle lets restart goes first, with the changes that it waits for" {
  world = store_world()
  in_factory(world, () => {
    stdout = lines([
      "Plan: 2 changes",
      "  c: 6 -> 9",
      "  b: 5 -> 6",
      "Would remain:",
      "  a: is on 3 and needs 7, but its turn hasn't come",
      "All 3 changes would need 16 minutes.",
    ])
    expect run_command("{plan_within(13m)} --idle Store") == CommandResult { exit_code: 1, stdout }
    expect run_command("{apply_within(1h)} {idling(world, ["Store"])}").exit_code == 0
    expect changes_made() == "c9 b6 a7"
  })
}

test "a radio that could restart without --idle keeps its place" {
  store = each(
    Area { radios: [1], name: "Store", working: false },
    Area { radios: [1, 2], name: "Store" },
  )
  in_factory(World { ..store_world(), areas: [store] }, () => {
    expect run_command("{plan_within(1h)} --idle Store") == run_command(plan)
  })
}

test "a circle that only --idle lets finish goes first, and is skipped if it doesn't fit" {
  (left, changes) = each((1h, "a900 b1 a2 c7 d8"), (14m, "c7 d8"))
  world = World { ..swap_and_two_more(), areas: [Area { radios: [1], name: "Store" }] }
  in_factory(world, () => {
    _ = run_command("{apply_within(left)} {idling(world, ["Store"])}")
    expect changes_made() == changes
  })
}
