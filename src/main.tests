// These tests run the real main on a simulated machine, against a fake controller.
import server/scenarios {
  CommandResult, Peers, peer_address, run_command, set_peer, start_command, wait, write_file,
}
import ./factory { Display, Factory, Fate }
import ./worlds { Area, World, row }
import ./runs/helpers {
  Minutes, Position, Seconds, apply, apply_within, changes_made, give_fates, idling,
  let_readings_take, lines, plan, plan_within, run_and_kill, settling, skipped_swap,
  with_idle_areas,
}
import ./runs/sites {
  four_in_a_row, only_the_swap, store_world, swap_and_two_more, swap_world, two_circles,
}

with scenarios
with Peers = Factory {}

pub fn in_factory(world: World, story: fn()) {
  Peers.install(world)
  settings: [Str] = ["CONTROLLER_URL={peer_address("controller")}"]
  scenarios.run(main, autostart: false, settings: settings, files: [("state/keep", "")], () => {
    write_file("site.json", world.site_file())
    story()
  })
}

// ## Checking and planning

test "check accepts a valid site file, and says what's wrong with another" {
  scenarios.run(main, autostart: false, () => {
    write_file("site.json", `{"neighbors": {"a": []}, "areas": {}, "numbering": {"a": 1}}`)
    expect run_command("check site.json")
      == CommandResult { stdout: "The site file is valid, and has 1 radio.\n" }

    write_file("site.json", `{"neighbors": {"a": []}, "areas": {}, "numbering": {}}`)
    expect run_command("check site.json") == CommandResult {
      exit_code: 2,
      stderr: "renumber: the site file is invalid: the numbering leaves out a\n",
    }

    expect run_command("check missing.json").exit_code == 2
  })
}

test "the controller's address is required, and its token is sent if there is one" {
  in_factory(swap_world(), () => {
    expect run_command("CONTROLLER_URL= {plan}")
      == CommandResult { exit_code: 2, stderr: "renumber: CONTROLLER_URL isn't set\n" }

    Peers.token = "placeholder"
    expect run_command(plan).exit_code == 3
    expect run_command("CONTROLLER_TOKEN=placeholder {plan}").exit_code == 0
  })
}

// ## Applying

test "apply needs a state folder that exists, and times above zero" {
  in_factory(swap_world(), () => {
    expect run_command("apply site.json").exit_code == 2
    expect run_command("apply site.json --state state {each("--poll", "--timeout")} 0s").exit_code
      == 2
    expect run_command("apply site.json --state stat").exit_code == 3
    expect changes_made() == ""
  })
}

// ## A controller that fails, and a run that's cut short

test "whatever fails, no rule is broken, and another run finishes the job" {
  world = World { ..swap_world(), areas: [Area { radios: [0, 1] }] }
  in_factory(world, () => {
    Peers.display = each(Display {}, Display { look: :down, shows_new_number: true })
    _ = simulate(() => run_command("apply site.json --state state --poll 100s"))
    expect run_command(apply).exit_code == 0
    expect changes_made() == "a9 b1 a2" and Peers.is_renumbered()
  })
}

test "whatever fails, a radio that never returns keeps its old number and its time" {
  in_factory(row([1, 2, 3], [5, 1, 6]), () => {
    Peers.display = Display { look: :down, shows_new_number: true }
    Peers.radios[0].fate = :never_returns
    _ = simulate(() => run_command("apply site.json --state state --poll 200s"))
    run = run_command(apply)
    expect run.stdout.ends_with("  b: is on 2 and needs 1, but waits for a\n")
    expect run.exit_code == 1 and Peers.changes.sorted() == ["a5", "c6"]
  })
}

// Gives up to three radios their fates, and makes the controller flaky.
fn make_unreliable(fates: [(Position, Fate)], display: Display) {
  give_fates(fates.first_items(3))
  Peers.display = display
  set_peer("controller", :flaky(20))
}

// Unless the controller stopped it, the run's exit code says whether the job is done.
fn expect_honest_exit(run: CommandResult) {
  expect run.exit_code is 0 | 1 | 3
  if run.exit_code == 0 { expect Peers.is_renumbered() }
  if run.exit_code == 1 { expect not Peers.is_renumbered() }
}

test "any factory stays safe with bad radios, a flaky controller and a kill" (
  seed: u64,
  fates: List<(Position, Fate)>,
  display: Display,
  kill_after: u8,
) {
  world = worlds.generated(seed)
  in_factory(world, () => {
    make_unreliable(fates, display)
    run_and_kill(apply, after: 5s * Int(kill_after))
    expect_honest_exit(run_command(apply))
  })
}

// ## Lost radios

test "--max-lost is a whole number from 1 up, and only for apply" {
  in_factory(four_in_a_row(), () => {
    expect run_command("check site.json")
      == CommandResult { stdout: "The site file is valid, and has 4 radios.\n" }

    (command, value) =
      each((apply, "0"), (apply, "-1"), (apply, "1.5"), (apply, "many"), (plan, "3"))
    run = run_command("{command} --max-lost {value}")
    expect run.exit_code == 2 and run.stdout == "" and run.stderr.lines()[0].contains("--max-lost")
  })
}

// ## A maintenance window

test "a circle with no spare isn't blamed on the window" {
  in_factory(row([1, 2], [2, 1]), () => {
    expect run_command(plan_within(each(1m, 1h))) == run_command(plan)
  })
}

test "a mistake in the window is named before the controller's settings are looked at" {
  until = "--until 2099-01-01T05:30:00+01:00"
  (command, named) = each(
    ("{apply} --until 2099-01-01T05:30:00", "--until"),
    ("{apply} --until 2099-01-01", "--until"),
    ("{apply} --until 2020-01-01T05:30:00Z", "--until"),
    ("{plan} --until 2020-01-01T05:30:00Z", "--until"),
    ("{plan} --from 2099-01-01T04:30:00Z {until}", "--until"),
    ("{plan} --from 2099-01-01T04:00:00 {until}", "--from"),
    ("{plan} --from 2099-01-01T02:00:00Z", "--from needs --until"),
    ("{plan} --restart-time 3m", "--restart-time needs --until"),
    ("{apply} --restart-time 3m", "--restart-time needs --until"),
    ("{plan} --idle Store", "--idle needs --until"),
    ("{apply} --idle Store", "--idle needs --until"),
    ("{plan} {until} --idle Attic", "Attic"),
    ("{apply} {until} --idle Store --idle Attic", "Attic"),
    ("{plan} {until} --restart-time 0s", "--restart-time"),
    ("{apply} {until} --restart-time 0s", "--restart-time"),
    ("{plan} {until} --timeout 0s", "--timeout"),
    ("{apply} {until} --from 2099-01-01T02:00:00Z", "--from"),
  )
  in_factory(store_world(), () => {
    run = run_command("CONTROLLER_URL= {command}")
    expect run.exit_code == 2 and run.stdout == "" and run.stderr.lines()[0].contains(named)
  })
}

test "a run that stops for its lost radios still says which circles don't fit" {
  in_factory(swap_and_two_more(), () => {
    Peers.radios[2].fate = :never_returns
    run = run_command("{apply_within(23m)} --max-lost 1")
    expect run.stdout.contains("was lost.\nRemaining:\n{skipped_swap()}")
  })
}

// ## Any window

// A faulty network can deliver a request late, so this checks when each was sent, where
// `apply_within` has the controller check when it arrives. The story is given the window's options.
fn in_faulty_window(left: Duration, story: fn(Text)) {
  (start, began) = (scenarios.checkpoint(), scenarios.now())
  story("--restart-time 3m --until {Clock.now() + left}")
  for call in start.outgoing_calls("POST") {
    expect 0 <= call.at - began <= (left - Peers.timeout).ms()
  }
}

test "any window stays safe with bad radios, a flaky controller and a kill" (
  seed: u64,
  is_idle: (Bool, Bool),
  left: Minutes,
  fates: List<(Position, Fate)>,
  display: Display,
  kill_after: u8,
) {
  (world, idle) = with_idle_areas(seed, is_idle)
  in_factory(world, () => {
    make_unreliable(fates, display)
    in_faulty_window(1m * left, window => {
      run_and_kill("{apply} {window} {idling(world, idle)}", after: 5s * Int(kill_after))
    })

    // Production has begun again, so the next run may not rely on the idle areas.
    in_faulty_window(1m * left, window => {
      expect_honest_exit(run_command("{apply} {window} {idling(world, [])}"))
    })
  })
}

test "whatever fails in a window, no rule is broken, and a later window finishes the job" {
  in_factory(only_the_swap(), () => {
    in_faulty_window(17m, window => {
      _ = simulate(() => run_command("apply site.json --state state --poll 100s {window}"))
    })

    expect run_command(apply_within(1h)).exit_code == 0 and changes_made() == "a900 b1 a2"
  })
}

// ## Settling

test "--settle is a length of time from 0s up, and is checked before the controller's settings" {
  (value, named) = each(
    ("30s", "CONTROLLER_URL"),
    ("0s", "CONTROLLER_URL"),
    ("1m30s", "CONTROLLER_URL"),
    ("30", "--settle"),
    ("-1s", "--settle"),
    ("soon", "--settle"),
  )
  in_factory(World { ..row([1, 2], [7, 8], [900]), areas: [Area { radios: [0, 1] }] }, () => {
    run = run_command("CONTROLLER_URL= {each(plan, apply)} --settle {value}")
    expect run.exit_code == 2 and run.stdout == "" and run.stderr.lines()[0].contains(named)
  })
}

test "any factory settles, and stays safe, with bad radios, a flaky controller and a kill" (
  seed: u64,
  fates: List<(Position, Fate)>,
  display: Display,
  kill_after: u8,
  settle: Seconds,
) {
  in_factory(worlds.generated(seed), () => {
    make_unreliable(fates, display)
    run_and_kill("{apply} {settling(1s * settle)}", after: 10s * Int(kill_after))
    expect_honest_exit(run_command("{apply} {settling(1s * settle)}"))
  })
}

// ## Why a circle remains

// a and b are free to move, and c and d swap numbers.
fn two_and_a_swap(spares: [site.Number]) -> World {
  World { numbers: [1, 2, 1, 2], numbering: [7, 8, 2, 1], pairs: [(2, 3)], spares: copy spares }
}

fn remaining_after_a(circle: Str) -> Text {
  lines([
    "  a: is on 1 and needs 7, but has an unconfirmed change, which reserves 1 and 7",
    "  b: is on 2 and needs 8, but its turn hasn't come",
    "  c: is on 1 and needs 2, but waits for d, in a circle {circle}",
    "  d: is on 2 and needs 1, but waits for c, in a circle {circle}",
  ])
}

test "a run that stops early only asks for a spare if its circle needs one" {
  has_spares = each(true, false)
  remaining =
    remaining_after_a(if has_spares { "whose turn hasn't come" } else { "that needs a spare" })
  in_factory(two_and_a_swap(if has_spares { [900, 901] } else { [] }), () => {
    Peers.radios[0].fate = :never_returns
    process = start_command("{each(apply, apply_within(2h))} --max-lost 1")
    if each(false, true) {
      wait(45s)
      process.signal(:int)
      expect process.wait_for_exit(1s) == 130
      expect process.stdout().ends_with("Stopped early. Remaining, as last seen:\n{remaining}")
    } else {
      expect process.wait_for_exit(1h) == 1
      expect process.stdout()
        .ends_with("Stopped, because 1 radio was lost.\nRemaining:\n{remaining}")
    }
  })
}

test "a circle doesn't need a spare if a longer window would free one" {
  // a and b swap numbers. So do d and e, once c has left the spare for b's number.
  world = World {
    numbers: [1, 2, 900, 4, 5, 6],
    numbering: [2, 1, 2, 5, 4, 6],
    pairs: [(0, 1), (1, 5), (5, 2), (2, 3), (3, 4)],
    spares: [900],
  }

  in_factory(world, () => {
    expect run_command(plan_within(1h)).exit_code == 0
    run = run_command(each(plan_within(11m), apply_within(11m)))
    expect run.stdout.contains(
      skipped_swap() + lines([
        "  c: is on 900 and needs 2, but waits for b",
        "  d: is on 4 and needs 5, but waits for e, in a circle whose turn hasn't come",
        "  e: is on 5 and needs 4, but waits for d, in a circle whose turn hasn't come",
      ])
    )
  })
}

test "a circle that no spare breaks still says so beside one that doesn't fit" {
  // c and d can't borrow the only spare, since their neighbor e is due to get it.
  world = World {
    numbers: [1, 2, 3, 4, 900],
    numbering: [2, 1, 4, 3, 900],
    pairs: [(0, 1), (2, 3), (3, 4)],
    spares: [900],
  }

  in_factory(world, () => {
    run = run_command(each(plan_within(11m), apply_within(11m)))
    expect run.stdout.contains(skipped_swap())
    expect radios_reported(run.stdout, "in a circle that needs a spare") == Set.of([2, 3])
  })
}

test "Ctrl-C says that a circle doesn't fit if the run has skipped it, though plan wouldn't have" {
  in_factory(two_circles(), () => {
    let_readings_take(8s)
    process = start_command(apply_within(19m + 20s))
    wait(1m)
    process.signal(:int)
    expect process.wait_for_exit(1s) == 130 and changes_made() == "d900"
    expect process.stdout().count("in a circle whose 4 changes don't fit the window") == 3
  })
}

test "a run that stops at its limit says that a circle doesn't fit if its readings wouldn't" {
  in_factory(two_and_a_swap([900]), () => {
    // a is lost after 32 s. That leaves 19 minutes for b and the swap, but not 24 s for readings.
    Peers.radios[0].fate = :resets
    Peers.restarts_take = 1s
    let_readings_take(8s)
    run = run_command("{apply_within(19m + 50s).replace("30s", "8s")} --max-lost 1")
    expect run.stdout.count("in a circle whose 3 changes don't fit the window") == 2
  })
}

type EarlyEnd = at_the_limit | by_ctrl_c | in_a_short_window

fn radios_reported(report: Str, reason: Str) -> Set<Int> {
  reported = report.lines().filter(line => line.contains(": is on ") and line.contains(reason))
  Set.of(reported.map(line => worlds.position(line.trim())))
}

test "however a run ends early, a spare is only asked for where a whole plan leaves the radio" (
  seed: u64,
  is_crowded: Bool,
  end: EarlyEnd,
  has_window: Bool,
  minutes: Minutes,
  dies: Position,
) {
  in_factory(worlds.either_kind(seed, is_crowded), () => {
    if end is :at_the_limit { Peers.radios[dies % Peers.radios.size].fate = :never_returns }
    command = match end {
      :in_a_short_window => apply_within(1m * minutes)
      else => if has_window { apply_within(24h) } else { apply }
    }

    process = start_command("{command} --max-lost 1")
    if end is :by_ctrl_c {
      wait(10s * minutes)
      process.signal(:int)
    }

    expect process.wait_for_exit(24h) is 0 | 1 | 130
    wait(5m)
    whole = run_command(plan).stdout
    for report in [process.stdout(), run_command(plan_within(1m * minutes)).stdout] {
      expect radios_reported(whole, ", but ").has_all(radios_reported(report, "needs a spare"))
    }

    // A plan with no end has found out about every circle.
    expect radios_reported(whole, "in a circle") == radios_reported(whole, "needs a spare")
  })
}
