// Many things fail at once. The fake controller fails a test at any request that breaks a rule.
import server/scenarios { CommandResult, Peers, run_command, set_peer }
import ../factory { Display, Factory, Fate }
import ../main { in_factory }
import ../worlds { Area, World, row }
import ./helpers {
  Minutes, Position, Seconds, apply, apply_within, changes_made, give_fates, idling, run_and_kill,
  settling, with_idle_areas,
}
import ./sites { only_the_swap, swap_world }

with scenarios
with Peers = Factory {}

test "whatever fails, no rule is broken, and another run finishes the job" {
  world = World { ..swap_world(), areas: [Area { radios: [0, 1] }] }
  in_factory(world, () => {
    Peers.display = each(Display {}, Display { look: :down, shows_new_number: true })
    _ = simulate(() => run_command("apply site.json --state state --poll 100s"))
    expect run_command(apply).exit_code == 0
    expect changes_made() == "a9 b1 a2" and Peers.is_renumbered()
  })
}

test "whatever fails, a radio that never returns keeps its old number and its time" {
  in_factory(row([1, 2, 3], [5, 1, 6]), () => {
    Peers.display = Display { look: :down, shows_new_number: true }
    Peers.radios[0].fate = :never_returns
    _ = simulate(() => run_command("apply site.json --state state --poll 200s"))
    run = run_command(apply)
    expect run.stdout.ends_with("  b: is on 2 and needs 1, but waits for a\n")
    expect run.exit_code == 1 and Peers.changes.sorted() == ["a5", "c6"]
  })
}

// Gives up to three radios their fates, and makes the controller flaky.
fn make_unreliable(fates: [(Position, Fate)], display: Display) {
  give_fates(fates.first_items(3))
  Peers.display = display
  set_peer("controller", :flaky(20))
}

// Unless the controller stopped it, the run's exit code says whether the job is done.
fn expect_honest_exit(run: CommandResult) {
  expect run.exit_code is 0 | 1 | 3
  if run.exit_code == 0 { expect Peers.is_renumbered() }
  if run.exit_code == 1 { expect not Peers.is_renumbered() }
}

test "any factory stays safe with bad radios, a flaky controller and a kill" (
  seed: u64,
  fates: List<(Position, Fate)>,
  display: Display,
  kill_after: u8,
) {
  world = worlds.generated(seed)
  in_factory(world, () => {
    make_unreliable(fates, display)
    run_and_kill(apply, after: 5s * Int(kill_after))
    expect_honest_exit(run_command(apply))
  })
}

test "any factory settles, and stays safe, with bad radios, a flaky controller and a kill" (
  seed: u64,
  fates: List<(Position, Fate)>,
  display: Display,
  kill_after: u8,
  settle: Seconds,
) {
  in_factory(worlds.generated(seed), () => {
    make_unreliable(fates, display)
    run_and_kill("{apply} {settling(1s * settle)}", after: 10s * Int(kill_after))
    expect_honest_exit(run_command("{apply} {settling(1s * settle)}"))
  })
}

// ## In a window

// A faulty network can deliver a request late, so this checks when each was sent, where
// `apply_within` has the controller check when it arrives. The story is given the window's options.
fn in_faulty_window(left: Duration, story: fn(Text)) {
  (start, began) = (scenarios.checkpoint(), scenarios.now())
  story("--restart-time 3m --until {Clock.now() + left}")
  for call in start.outgoing_calls("POST") {
    expect 0 <= call.at - began <= (left - Peers.timeout).ms()
  }
}

test "whatever fails in a window, no rule is broken, and a later window finishes the job" {
  in_factory(only_the_swap(), () => {
    in_faulty_window(17m, window => {
      _ = simulate(() => run_command("apply site.json --state state --poll 100s {window}"))
    })

    expect run_command(apply_within(1h)).exit_code == 0 and changes_made() == "a900 b1 a2"
  })
}

test "any window stays safe with bad radios, a flaky controller and a kill" (
  seed: u64,
  is_idle: (Bool, Bool),
  left: Minutes,
  fates: List<(Position, Fate)>,
  display: Display,
  kill_after: u8,
) {
  (world, idle) = with_idle_areas(seed, is_idle)
  in_factory(world, () => {
    make_unreliable(fates, display)
    in_faulty_window(1m * left, window => {
      run_and_kill("{apply} {window} {idling(world, idle)}", after: 5s * Int(kill_after))
    })

    // Production has begun again, so the next run may not rely on the idle areas.
    in_faulty_window(1m * left, window => {
      expect_honest_exit(run_command("{apply} {window} {idling(world, [])}"))
    })
  })
}
