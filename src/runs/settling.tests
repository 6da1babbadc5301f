// The wait after a radio is seen back. windows.tests has how that counts in a window.
import server/scenarios { CommandResult, Peers, run_command, set_peer, start_command, wait }
import ../factory { Factory, Fate, each_display }
import ../main { in_factory }
import ../worlds { Area, World, row }
import ./helpers {
  Position, Seconds, apply, changes_made, entry, give_fates, given_up_entry,
  kill_during_first_restart, lines, lines_on_settling, set_changes_response, settling, timed_apply,
  write_journal,
}
import ./sites { four_in_a_row, three_apart }

with scenarios
with Peers = Factory {}

test "apply lets each radio settle before the next request, and ends at once after the last" {
  in_factory(three_apart(), () => {
    Peers.display = each_display()
    stdout = lines([
      "Plan: 3 changes",
      "a: 1 -> 7",
      "  confirmed",
      "Waiting for a to settle",
      "b: 2 -> 8",
      "  confirmed",
      "Waiting for b to settle",
      "c: 3 -> 9",
      "  confirmed",
      "Every radio has its new number.",
    ])
    expect timed_apply("--settle 30s") == (CommandResult { stdout }, [0, 150, 300, 420])
  })
}

test "without --settle, or with 0s, nothing settles" {
  in_factory(three_apart(), () => {
    (run, times) = timed_apply(each("", "--settle 0s"))
    expect run.exit_code == 0 and times == [0, 120, 240, 360] and lines_on_settling(run) == []
  })
}

test "a radio that comes back on its old number settles, and a refusal starts no wait" {
  in_factory(three_apart(), () => {
    Peers.radios[0].fate = :rolls_back
    Peers.radios[1].fate = :is_refused
    (run, times) = timed_apply("--settle 30s")
    expect run.exit_code == 1 and times == [0, 150, 150, 270]
    expect lines_on_settling(run) == ["Waiting for a to settle"]
  })
}

test "a radio that doesn't return starts no wait to settle" {
  in_factory(three_apart(), () => {
    Peers.radios[0].fate = :never_returns
    (run, times) = timed_apply("--settle 30s")

    // a's timeout counts from the first poll, which shows that its restart has begun.
    expect run.exit_code == 1 and times == [0, 602, 752, 872]
    expect lines_on_settling(run) == ["Waiting for b to settle"]
  })
}

test "a resumed change settles, unless its radio was back before the run began" {
  (after, expected, waits) = each((59s, [90, 240, 360], 2), (2m, [0, 150, 270], 1))
  in_factory(three_apart(), () => {
    Peers.restarts_take = 2m
    kill_during_first_restart()
    wait(after)
    (run, times) = timed_apply("--settle 30s")
    expect run.exit_code == 0 and times == expected and lines_on_settling(run).size == waits
  })
}

test "Ctrl-C while a radio settles reports what remains, and the next run doesn't wait" {
  in_factory(three_apart(), () => {
    process = start_command("{apply} --settle 1h")
    wait(5m)
    process.signal(:int)
    expect process.wait_for_exit(1s) == 130 and process.stderr() == "renumber: interrupted\n"
    expect process.stdout().ends_with(lines([
      "Waiting for a to settle",
      "Stopped early. Remaining, as last seen:",
      "  b: is on 2 and needs 8, but its turn hasn't come",
      "  c: is on 3 and needs 9, but its turn hasn't come",
    ]))

    expect timed_apply("--settle 1h").1 == [0, 3720, 3840]
  })
}

test "a change that stops being safe while the floor settles isn't sent" {
  in_factory(World { ..row([1, 2, 3], [7, 8, 3]), areas: [Area { radios: [1, 2] }] }, () => {
    process = start_command("{apply} --settle 5m")
    wait(3m)
    Peers.radios[2].state = "down"
    expect process.wait_for_exit(1h) == 1 and Peers.asked == [0]
  })
}

test "a long wait to settle takes none of the next request's timeout" {
  in_factory(row([1, 2], [7, 8]), () => {
    process = start_command("{apply} --settle 20m")
    wait(3m)
    set_changes_response(:status(429))
    wait(25m)
    set_peer("controller", :ok)
    expect process.wait_for_exit(1h) == 0 and changes_made() == "a7 b8"
  })
}

test "the time to settle is kept even if the machine's clock is set" {
  in_factory(row([1, 2], [7, 8]), () => {
    process = start_command("{apply} {settling(5m)}")
    wait(3m)
    scenarios.move_clock(each(2h, -2h))
    wait(3m)
    expect changes_made() == "a7"
    expect process.wait_for_exit(3m) == 0
  })
}

test "in any factory, settling changes nothing but the waits, and each leads to a request" (
  seed: u64,
  fates: List<(Position, Fate)>,
  settle: Seconds,
) {
  world = worlds.generated(seed)
  in_factory(world, () => {
    var runs = List<CommandResult>()
    for time in [0s, 1s * settle] {
      Peers.install(world)
      write_journal([])

      // What a late return leads to depends on how much time goes by.
      give_fates(fates.first_items(3).filter(((_, fate)) => fate is not :returns_late))
      runs.push(run_command("{apply} {settling(time)}"))
    }

    printed = runs[1].stdout.lines()
    expect lines(printed.filter(line => not line.ends_with(" to settle"))) == runs[0].stdout
    expect runs[1].exit_code == runs[0].exit_code
    for at, line in printed {
      if line.ends_with(" to settle") { expect printed[at + 1].contains(" -> ") }
    }
  })
}

// ## With several changes under way

test "a run that only has restarts left to see through doesn't wait to settle" {
  in_factory(row([1, 2], [7, 8]), () => {
    Peers.restarts_take = 59s
    Peers.restart(0, 7, Clock.now())
    Peers.restarts_take = 69s
    Peers.restart(1, 8, Clock.now())
    write_journal([entry("a", 1, 7), entry("b", 2, 8)])
    (run, times) = timed_apply("--settle 5m")
    expect run.exit_code == 0 and times == [70] and lines_on_settling(run) == []
  })
}

test "a request in doubt is only sent again once the change ahead of it has settled" {
  in_factory(row([1, 2], [7, 8]), () => {
    Peers.restarts_take = 59s
    Peers.restart(0, 7, Clock.now())
    write_journal([entry("a", 1, 7), entry("b", 2, 8)])
    (run, times) = timed_apply("--settle 30s")
    expect run.exit_code == 0 and lines_on_settling(run) == ["Waiting for a to settle"]
    expect times == [90, 210]
  })
}

test "the time to settle counts from the reading that shows the radio back" {
  in_factory(row([1, 2], [7, 8]), () => {
    // a is resumed first, and is only called confirmed once b's request has had its timeout.
    Peers.restarts_take = 59s
    Peers.restart(0, 7, Clock.now())
    write_journal([entry("b", 2, 8), entry("a", 1, 7)])
    (run, times) = timed_apply("--settle 10m")
    expect run.exit_code == 0 and times == [660, 780]
  })
}

test "a radio that an earlier run gave up on settles, if this run waits for it again" {
  in_factory(row([1, 2], [7, 8]), () => {
    Peers.restarts_take = 59s
    Peers.restart(0, 7, Clock.now())
    write_journal([given_up_entry("a", 1, 7, had_begun: true)])
    expect timed_apply("--settle 30s").1 == [90, 210]
  })
}

test "a radio settles if it's seen back while its request is being repeated" {
  in_factory(row([1, 2], [7, 8]), () => {
    Peers.radios[0].fate = :is_held_up
    process = start_command("{apply} --settle 5m")
    wait(35s)
    Peers.restarts_take = 10s
    Peers.restart(0, 7, Clock.now())
    expect process.wait_for_exit(1h) == 0 and Peers.asked == [0, 0, 1]
    expect (Peers.asked_at[2] - Peers.asked_at[0]).seconds() == 360
  })
}

test "a radio settles if it returns while the run waits for another that's also ahead" {
  in_factory(three_apart(), () => {
    Peers.radios[0].fate = :never_returns
    Peers.restarts_take = 9m + 49s
    Peers.restart(0, 7, Clock.now())
    Peers.restart(1, 8, Clock.now())
    write_journal([entry("a", 1, 7), entry("b", 2, 8), entry("c", 3, 9)])
    (run, times) = timed_apply("--settle 30s")
    expect run.exit_code == 1 and lines_on_settling(run) == ["Waiting for b to settle"]
    expect Peers.asked == [2] and times[0] == 620
  })
}

test "someone else's restart starts no wait to settle, and waiting for it counts toward one" {
  (takes, second_request, waits) = each((2m + 9s, 150, 1), (4m + 59s, 300, 0))
  in_factory(four_in_a_row(), () => {
    Peers.outside_restart(0, 1, Clock.now(), takes)
    (run, times) = timed_apply("--settle 30s")
    expect run.exit_code == 0 and times == [0, second_request, second_request + 120]
    expect lines_on_settling(run) == List.filled(waits, "Waiting for d to settle")
  })
}

test "a request that's held up is sent again when both the restart and the settling are over" {
  (takes, request, waits) = each((1m + 59s, 360, 1), (6m + 59s, 420, 0))
  in_factory(four_in_a_row(), () => {
    Peers.restarts_take = 59s
    Peers.restart(3, 8, Clock.now())
    write_journal([entry("d", 4, 8), entry("c", 3, 7)])
    Peers.outside_restart(0, 1, Clock.now(), takes)
    (run, times) = timed_apply("--settle 5m")
    expect run.exit_code == 0 and times == [request, request + 120]
    expect lines_on_settling(run) == List.filled(waits, "Waiting for d to settle")
  })
}

test "a request that's held up lets a late restart settle, even if both end together" {
  in_factory(four_in_a_row(), () => {
    write_journal([given_up_entry("d", 4, 8, had_begun: false), entry("c", 3, 7)])
    began = Clock.now()
    Peers.outside_restart(0, 1, began, 4m + 45s)
    process = start_command("{apply} --settle 2m")
    wait(45s)
    Peers.restarts_take = 4m
    Peers.restart(3, 8, Clock.now())
    expect process.wait_for_exit(1h) == 0 and Peers.asked == [2]
    expect (Peers.asked_at[0] - began).seconds() == 420
  })
}

test "a radio that returns after it was given up on starts no wait to settle" {
  in_factory(three_apart(), () => {
    Peers.radios[0].fate = :returns_late
    Peers.radios[1].fate = :never_returns
    (run, times) = timed_apply("--settle 20m")
    expect times == [0, 602, 1204, 1324] and lines_on_settling(run) == []
  })
}
