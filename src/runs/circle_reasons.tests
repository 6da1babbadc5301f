// Why the report says that a circle remains.
import server/scenarios { Peers, run_command, start_command, wait }
import ../factory { Factory }
import ../main { in_factory }
import ../site
import ../worlds { World, row }
import ./helpers {
  Minutes, Position, apply, apply_within, changes_made, let_readings_take, lines, plan, plan_within,
  skipped_swap,
}
import ./sites { swap_and_two_more, two_circles }

with scenarios
with Peers = Factory {}

test "a circle with no spare isn't blamed on the window" {
  in_factory(row([1, 2], [2, 1]), () => {
    expect run_command(plan_within(each(1m, 1h))) == run_command(plan)
  })
}

test "a run that stops for its lost radios still says which circles don't fit" {
  in_factory(swap_and_two_more(), () => {
    Peers.radios[2].fate = :never_returns
    run = run_command("{apply_within(23m)} --max-lost 1")
    expect run.stdout.contains("was lost.\nRemaining:\n{skipped_swap()}")
  })
}

// a and b are free to move, and c and d swap numbers.
fn two_and_a_swap(spares: [site.Number]) -> World {
  World { numbers: [1, 2, 1, 2], numbering: [7, 8, 2, 1], pairs: [(2, 3)], spares: copy spares }
}

fn remaining_after_a(circle: Str) -> Text {
  lines([
    "  a: is on 1 and needs 7, but has an unconfirmed change, which reserves 1 and 7",
    "  b: is on 2 and needs 8, but its turn hasn't come",
    "  c: is on 1 and needs 2, but waits for d, in a circle {circle}",
    "  d: is on 2 and needs 1, but waits for c, in a circle {circle}",
  ])
}

test "a run that stops early only asks for a spare if its circle needs one" {
  has_spares = each(true, false)
  remaining =
    remaining_after_a(if has_spares { "whose turn hasn't come" } else { "that needs a spare" })
  in_factory(two_and_a_swap(if has_spares { [900, 901] } else { [] }), () => {
    Peers.radios[0].fate = :never_returns
    process = start_command("{each(apply, apply_within(2h))} --max-lost 1")
    if each(false, true) {
      wait(45s)
      process.signal(:int)
      expect process.wait_for_exit(1s) == 130
      expect process.stdout().ends_with("Stopped early. Remaining, as last seen:\n{remaining}")
    } else {
      expect process.wait_for_exit(1h) == 1
      expect process.stdout()
        .ends_with("Stopped, because 1 radio was lost.\nRemaining:\n{remaining}")
    }
  })
}

test "a circle doesn't need a spare if a longer window would free one" {
  // a and b swap numbers. So do d and e, once c has left the spare for b's number.
  world = World {
    numbers: [1, 2, 900, 4, 5, 6],
    numbering: [2, 1, 2, 5, 4, 6],
    pairs: [(0, 1), (1, 5), (5, 2), (2, 3), (3, 4)],
    spares: [900],
  }

  in_factory(world, () => {
    expect run_command(plan_within(1h)).exit_code == 0
    run = run_command(each(plan_within(11m), apply_within(11m)))
    expect run.stdout.contains(
      skipped_swap() + lines([
        "  c: is on 900 and needs 2, but waits for b",
        "  d: is on 4 and needs 5, but waits for e, in a circle whose turn hasn't come",
        "  e: is on 5 and needs 4, but waits for d, in a circle whose turn hasn't come",
      ])
    )
  })
}

fn radios_reported(report: Str, reason: Str) -> Set<Int> {
  reported = report.lines().filter(line => line.contains(": is on ") and line.contains(reason))
  Set.of(reported.map(line => worlds.position(line.trim())))
}

test "a circle that no spare breaks still says so beside one that doesn't fit" {
  // c and d can't borrow the only spare, since their neighbor e is due to get it.
  world = World {
    numbers: [1, 2, 3, 4, 900],
    numbering: [2, 1, 4, 3, 900],
    pairs: [(0, 1), (2, 3), (3, 4)],
    spares: [900],
  }

  in_factory(world, () => {
    run = run_command(each(plan_within(11m), apply_within(11m)))
    expect run.stdout.contains(skipped_swap())
    expect radios_reported(run.stdout, "in a circle that needs a spare") == Set.of([2, 3])
  })
}

test "Ctrl-C says that a circle doesn't fit if the run has skipped it, though plan wouldn't have" {
  in_factory(two_circles(), () => {
    let_readings_take(8s)
    process = start_command(apply_within(19m + 20s))
    wait(1m)
    process.signal(:int)
    expect process.wait_for_exit(1s) == 130 and changes_made() == "d900"
    expect process.stdout().count("in a circle whose 4 changes don't fit the window") == 3
  })
}

test "a run that stops at its limit says that a circle doesn't fit if its readings wouldn't" {
  in_factory(two_and_a_swap([900]), () => {
    // a is lost after 32 s. That leaves 19 minutes for b and the swap, but not 24 s for readings.
    Peers.radios[0].fate = :resets
    Peers.restarts_take = 1s
    let_readings_take(8s)
    run = run_command("{apply_within(19m + 50s).replace("30s", "8s")} --max-lost 1")
    expect run.stdout.count("in a circle whose 3 changes don't fit the window") == 2
  })
}

type EarlyEnd = at_the_limit | by_ctrl_c | in_a_short_window

test "however a run ends early, a spare is only asked for where a whole plan leaves the radio" (
  seed: u64,
  is_crowded: Bool,
  end: EarlyEnd,
  has_window: Bool,
  minutes: Minutes,
  dies: Position,
) {
  in_factory(worlds.either_kind(seed, is_crowded), () => {
    if end is :at_the_limit { Peers.radios[dies % Peers.radios.size].fate = :never_returns }
    command = match end {
      :in_a_short_window => apply_within(1m * minutes)
      else => if has_window { apply_within(24h) } else { apply }
    }

    process = start_command("{command} --max-lost 1")
    if end is :by_ctrl_c {
      wait(10s * minutes)
      process.signal(:int)
    }

    expect process.wait_for_exit(24h) is 0 | 1 | 130
    wait(5m)
    whole = run_command(plan).stdout
    for report in [process.stdout(), run_command(plan_within(1m * minutes)).stdout] {
      expect radios_reported(whole, ", but ").has_all(radios_reported(report, "needs a spare"))
    }

    // A plan with no end has found out about every circle.
    expect radios_reported(whole, "in a circle") == radios_reported(whole, "needs a spare")
  })
}
