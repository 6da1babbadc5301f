// Which radios count as lost, and how a run stops at --max-lost.
import server/scenarios { CommandResult, Peers, run_command, set_peer, start_command, wait }
import ../factory { Display, Factory, FakeRadio, Fate, Outage }
import ../main { in_factory }
import ../worlds { Area, World, row }
import ./helpers {
  Position, Seconds, apply, apply_within, changes_made, give_fates, leave_unconfirmed, lines,
  set_changes_response, timed_apply,
}
import ./sites { five_apart, four_in_a_row, only_the_swap, swap_world }

with scenarios
with Peers = Factory {}

// ## Radios that don't return

test "a run stops once it has lost three radios, and the next run counts afresh" {
  in_factory(five_apart(), () => {
    for radio in 0..5 { Peers.radios[radio].fate = :never_returns }
    first = run_command(apply)
    expect changes_made() == "a9 b9 c9" and first.exit_code == 1
    expect first.stdout.ends_with(lines([
      "c: 1 -> 9",
      "  not confirmed in time, so both numbers stay reserved",
      "Stopped, because 3 radios were lost.",
      "Remaining:",
      "  a: is on 1 and needs 9, but has an unconfirmed change, which reserves 1 and 9",
      "  b: is on 1 and needs 9, but has an unconfirmed change, which reserves 1 and 9",
      "  c: is on 1 and needs 9, but has an unconfirmed change, which reserves 1 and 9",
      "  d: is on 1 and needs 9, but its turn hasn't come",
      "  e: is on 1 and needs 9, but its turn hasn't come",
    ]))

    second = run_command(apply)
    expect changes_made() == "a9 b9 c9 d9 e9" and second.exit_code == 1
    expect not second.stdout.contains("Stopped")
  })
}

test "with --max-lost 1, each run restarts one radio that doesn't return" {
  in_factory(five_apart(), () => {
    // A radio that still looks as if it's restarting is resumed, and runs out of time again.
    Peers.display.hides_failure = each(false, true)
    for radio in 0..5 { Peers.radios[radio].fate = :never_returns }
    for runs in 1..=5 {
      run = run_command("{apply} --max-lost 1")
      expect run.stdout.contains("\nStopped, because 1 radio was lost.\nRemaining:\n")
      expect run.exit_code == 1 and Peers.changes.size == runs
    }
  })
}

fn five_to_move() -> World {
  World { numbers: [1, 2, 3, 4, 5], numbering: [11, 12, 13, 14, 15], pairs: [] }
}

// a is a neighbor of the other four.
fn five_nearby() -> World {
  World { ..five_to_move(), pairs: [(0, 1), (0, 2), (0, 3), (0, 4)] }
}

test "a radio that's refused, or comes back on its old number, isn't lost" {
  in_factory(each(five_apart(), five_nearby()), () => {
    fate = each(Fate.rolls_back, :is_refused)
    for radio in 0..5 { Peers.radios[radio].fate = fate }
    run = run_command(apply)
    expect Peers.asked == [0, 1, 2, 3, 4]
    expect run.exit_code == 1 and not run.stdout.contains("Stopped")
  })
}

test "a radio that's late twice counts once, and still counts after it has returned" {
  in_factory(row([1, 2, 3, 4, 5], [2, 1, 3, 5, 4], [9]), () => {
    Peers.radios[0].fate = :returns_late
    (fate, changes) = each((Fate.returns, "a9 d9 b1 a2 e4 d5"), (Fate.never_returns, "a9 d9 b1"))
    Peers.radios[1].fate = fate
    run = run_command("{apply} --max-lost 2")
    expect changes_made() == changes
    expect run.stdout.contains("Stopped, because 2 radios") == (fate is :never_returns)
  })
}

// ## Radios that come back on a wrong number

fn come_back_on(number: Int) {
  for edit radio in Peers.radios { (radio.fate, radio.default_number) = (:resets, number) }
}

fn failures(run: CommandResult) -> List<Text> {
  run.stdout.lines().filter(line => line.starts_with("  failed")).map(line => "{line.trim()}")
}

test "radios that come back on a wrong number are lost, and their clashes are named" {
  in_factory(five_nearby(), () => {
    Peers.restarts_take = 2m
    come_back_on(0)
    run = run_command(apply)
    expect run.exit_code == 1 and Peers.asked == [0, 1, 2]
    expect failures(run) == [
      "failed: it came back on 0",
      "failed: it came back on 0, which clashes with a",
      "failed: it came back on 0, which clashes with a and b",
    ]
    expect run.stdout.ends_with(lines([
      "Stopped, because 3 radios were lost.",
      "Remaining:",
      "  a: is on 0 and needs 11, but its last change failed",
      "  b: is on 0 and needs 12, but its last change failed",
      "  c: is on 0 and needs 13, but its last change failed",
      "  d: is on 4 and needs 14, but its turn hasn't come",
      "  e: is on 5 and needs 15, but its turn hasn't come",
    ]))
  })
}

test "with --max-lost 1, one return on a wrong number stops the run" {
  in_factory(five_nearby(), () => {
    come_back_on(0)
    run = run_command("{apply} --max-lost 1")
    expect run.exit_code == 1 and Peers.asked == [0]
    expect run.stdout.contains("\nStopped, because 1 radio was lost.\n")
  })
}

test "a resumed change that brings its radio back on a wrong number doesn't count" {
  in_factory(row([1, 2], [5, 6]), () => {
    leave_unconfirmed("a", 1, 5)
    Peers.radios[0] = FakeRadio { number: 1, fate: :resets, default_number: 2 }
    run = run_command("{apply} --max-lost 1")
    expect failures(run) == ["failed: it came back on 2, which clashes with b"]
    expect changes_made() == "a5 b6" and not run.stdout.contains("Stopped")
  })
}

type SmallLimit = Int where 1 <= it <= 4

test "whatever numbers radios come back on, a wrong one is counted and its clashes are named" (
  seed: u64,
  defaults: [Position?; 10],
  limit: SmallLimit,
) {
  world = worlds.generated(seed)
  in_factory(world, () => {
    for at, edit radio in Peers.radios {
      if defaults[at] is some(number) { (radio.fate, radio.default_number) = (:resets, number) }
    }

    run = run_command("{apply} --max-lost {limit}")
    var numbers = world.numbers.map(number => Int(number)), lost = Set<Int>(), said = List<Text>()
    for change in Peers.changes {
      expect lost.size < limit
      radio = worlds.position(change)
      requested = change[1..].to_int() else panic("a change ends with its number")
      before = numbers[radio]
      numbers[radio] = defaults[radio] else requested
      if numbers[radio] == requested { continue }

      var line = "failed: it came back on {numbers[radio]}"
      if numbers[radio] != before {
        lost.add(radio)
        clashes = world.near(radio, numbers.size).filter(other => numbers[other] == numbers[radio])
        if not clashes.is_empty() {
          line += ", which clashes with {clashes.map(worlds.name).join(" and ")}"
        }
      }

      said.push(line)
    }

    expect failures(run) == said and run.stdout.contains("Stopped") == (lost.size == limit)
  })
}

// ## Radios that go down after their change

fn five_in_one_area() -> World {
  World { ..five_to_move(), areas: [Area { radios: [0, 1, 2, 3, 4] }] }
}

const a_went_down = "  a: is on 11, but went down after its change"

test "radios that go down as they settle are lost, even by the reading just before a request" {
  in_factory(five_in_one_area(), () => {
    for radio in 0..3 { Peers.radios[radio].outage = Outage { after: 10s } }
    (run, _) = timed_apply("--settle 30s")
    expect run.exit_code == 1 and Peers.asked == [0, 1, 2]
    expect run.stdout.ends_with(lines([
      "Stopped, because 3 radios were lost.",
      "Remaining:",
      a_went_down,
      "  b: is on 12, but went down after its change",
      "  c: is on 13, but went down after its change",
      "  d: is on 4 and needs 14, but its turn hasn't come",
      "  e: is on 5 and needs 15, but its turn hasn't come",
    ]))
  })
}

test "with --max-lost 1, one radio that goes down as it settles stops the run" {
  in_factory(five_in_one_area(), () => {
    for radio in 0..3 { Peers.radios[radio].outage = Outage { after: 10s } }
    (run, _) = timed_apply("--settle 30s --max-lost 1")
    expect run.exit_code == 1 and Peers.asked == [0]
  })
}

test "a radio that went down is reported even if it recovers, but only by that run" {
  in_factory(five_in_one_area(), () => {
    Peers.radios[0].outage = Outage { after: 10s, lasts: each(1m, 24h) }
    (run, _) = timed_apply("--settle 30s")
    expect run.exit_code == 1 and Peers.is_renumbered() and not run.stdout.contains("Stopped")
    expect run.stdout.ends_with(lines(["Remaining:", a_went_down]))
    expect run_command(apply).exit_code == 0 and Peers.asked == [0, 1, 2, 3, 4]
  })
}

test "a borrower that's shown as down during its second restart isn't lost" {
  in_factory(only_the_swap(), () => {
    Peers.display.look = :down
    expect run_command("{apply} --max-lost 1").exit_code == 0 and changes_made() == "a900 b1 a2"
  })
}

test "a borrower that goes down stays on its spare, or is taken on if it recovers, and is reported" {
  (lasts, changes, line) = each(
    (24h, "a900 b1", "is on 900 and needs 2, but isn't live"),
    (30s, "a900 b1 a2", "is on 2, but went down after its change"),
  )
  in_factory(only_the_swap(), () => {
    Peers.radios[0].outage = Outage { after: 10s, lasts }
    (run, _) = timed_apply("--max-lost 2")
    expect run.exit_code == 1 and changes_made() == changes and not run.stdout.contains("Stopped")
    expect run.stdout.ends_with("Remaining:\n  a: {line}\n")
  })
}

test "a radio that returns late and then goes down counts once, and is reported" {
  in_factory(five_to_move(), () => {
    Peers.radios[0] = FakeRadio { number: 1, fate: :returns_late, outage: Outage { after: 10s } }
    run = run_command("{apply} --max-lost 2")
    expect run.exit_code == 1 and Peers.is_renumbered() and not run.stdout.contains("Stopped")
    expect run.stdout.ends_with(lines(["Remaining:", a_went_down]))
  })
}

test "a radio that's down after a resumed change, or for someone else's change, isn't lost" {
  in_factory(five_to_move(), () => {
    is_resumed = each(false, true)
    if is_resumed {
      leave_unconfirmed("a", 1, 11)
      Peers.radios[0].outage = Outage { after: 10s }
    }

    Peers.display = Display { look: :down, shows_pending: true }
    process = start_command("{apply} --max-lost 1")
    wait(2m + 15s)
    if not is_resumed { Peers.outside_restart(0, 11, Clock.now(), 2m) }
    expect process.wait_for_exit(1h) == 0
  })
}

// ## At the limit

test "a restart that's under way at the limit is waited for, and nothing follows it" {
  in_factory(five_in_one_area(), () => {
    Peers.radios[0].outage = Outage { after: 1m, lasts: each(10s, 24h) }
    (run, _) = timed_apply("--max-lost 1 {each("", "--until {Clock.now() + 2h}")}")
    expect run.exit_code == 1 and Peers.asked == [0, 1]
    expect run.stdout.ends_with(lines([
      "b: 2 -> 12",
      "  confirmed",
      "Stopped, because 1 radio was lost.",
      "Remaining:",
      a_went_down,
      "  c: is on 3 and needs 13, but its turn hasn't come",
      "  d: is on 4 and needs 14, but its turn hasn't come",
      "  e: is on 5 and needs 15, but its turn hasn't come",
    ]))
  })
}

test "a request isn't repeated once the limit is reached, but one in doubt still has its time" {
  (status, outcome, lost) = each(
    (429, "not sent, because the radios have changed", "1 radio was"),
    (500, "not confirmed in time, so both numbers stay reserved", "2 radios were"),
  )
  in_factory(five_to_move(), () => {
    Peers.radios[0].outage = Outage { after: 45s }
    process = start_command("{apply} --max-lost 1")
    wait(45s)
    set_changes_response(:status(status))
    wait(95s)
    set_peer("controller", :ok)
    expect process.wait_for_exit(1h) == 1 and Peers.asked == [0]
    expect process.stdout().contains("  {outcome}\nStopped, because {lost} lost.\n")
  })
}

test "a run that stops leaves a borrower on its spare, for the next to take on" {
  in_factory(swap_world(), () => {
    Peers.radios[1].fate = :returns_late
    expect run_command("{apply} --max-lost 1").exit_code == 1 and changes_made() == "a9 b1"

    wait(5m)
    expect run_command("{apply} --max-lost 1").exit_code == 0 and changes_made() == "a9 b1 a2"
  })
}

test "a run that stops doesn't wait for someone else's restart, or repeat what it held up" {
  in_factory(four_in_a_row(), () => {
    leave_unconfirmed("c", 3, 7)
    Peers.outside_restart(0, 1, Clock.now(), each(15m, 24h))
    Peers.radios[3].fate = :never_returns
    expect start_command("{apply} --max-lost 1").wait_for_exit(22m) == 1 and Peers.asked == [3]
  })
}

test "in any factory, a run stops just when it has lost its limit, and asks for nothing more" (
  seed: u64,
  fates: [Fate; 10],
  display: Display,
  max_lost: SmallLimit?,
) {
  in_factory(worlds.generated(seed), () => {
    give_fates(List.filled_by(10, radio => (Position(radio), fates[radio])))
    Peers.display = display
    run = run_command(apply + (max_lost.map(limit => " --max-lost {limit}") else ""))
    limit = max_lost else 3
    var lost = List<Int>()
    for radio in Peers.asked {
      is_repeated = fates[radio] is :is_held_up and lost.last() == radio
      expect lost.size < limit or is_repeated
      if fates[radio] is :never_returns | :returns_late | :is_held_up | :resets {
        lost.push_unique(radio)
      }
    }

    expect run.stdout.contains("Stopped, because") == (lost.size == limit)
    expect run.exit_code == if lost.size < limit and Peers.is_renumbered() { 0 } else { 1 }
  })
}

test "however and whenever radios are lost, no request follows the limit, and none is hidden" (
  seed: u64,
  fates: List<(Position, Fate)>,
  outages: [(Seconds, Seconds)?; 10],
  display: Display,
  limit: SmallLimit,
  settle: Seconds?,
  has_window: Bool,
) {
  in_factory(worlds.generated(seed), () => {
    for at, edit radio in Peers.radios {
      radio.outage =
        outages[at].map(((after, lasts)) => Outage { after: 1s * after, lasts: 1s * lasts })
    }

    give_fates(fates.first_items(2))
    Peers.display = display
    command = if has_window { apply_within(24h) } else { apply }
    run = run_command("{command} --max-lost {limit} --settle {settle else 0}s")

    // A change that was rolled back was never confirmed.
    var died = copy Peers.listed_down, lost = Set<Int>()
    died.retain((radio, _) => Peers.radios[radio].fate is not :rolls_back)
    for at, radio in Peers.asked {
      lost.extend(died.keys().filter(other => died.get(other) == at))
      fate = Peers.radios[radio].fate
      is_repeated = fate is :is_held_up and lost.has(radio)
      expect lost.size - (if is_repeated { 1 } else { 0 }) < limit
      if fate is :never_returns | :returns_late | :is_held_up | :resets { lost.add(radio) }
    }

    lost.extend(died.keys())
    expect run.stdout.contains("Stopped") == (lost.size >= limit)
    expect run.stdout.contains("Stopped, because {lost.size} radio") == (lost.size >= limit)
    expect run.exit_code == if died.is_empty() and Peers.is_renumbered() { 0 } else { 1 }
    for radio, _ in died {
      expect run.stdout.contains("\n  {worlds.name(radio)}: is on ")
    }
  })
}
