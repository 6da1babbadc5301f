// A spare is only lent if its borrower can be taken on to its new number.
import server/scenarios { Peers, run_command, set_peer, start_command, wait }
import ../factory { Factory, Fate }
import ../main { in_factory }
import ../worlds { Area, World, row }
import ./helpers {
  Minutes, Position, Seconds, apply, apply_within, changes_made, closing, given_up_entry,
  let_readings_take, lines_on_settling, set_changes_response, settling, skipped_swap, timed_apply,
  write_journal,
}
import ./sites { only_the_swap, swap_and_two_more, swap_world, two_circles }

with scenarios
with Peers = Factory {}

// ## A circle that changes before its loan

test "a radio isn't sent to a spare once its partner is seen to be down" {
  in_factory(swap_world(), () => {
    set_changes_response(:status(429))
    process = start_command(apply)
    wait(45s)
    Peers.radios[1].state = "down"
    wait(5m)
    set_peer("controller", :ok)
    expect process.wait_for_exit(1h) == 1
    expect changes_made() == ""
  })
}

type Mishap = goes_down | takes_another_number | is_being_changed

fn befall(radio: Int, mishap: Mishap, number: Int) {
  match mishap {
    :goes_down => Peers.radios[radio].state = "down"
    :takes_another_number => Peers.radios[radio].number = number
    :is_being_changed => Peers.radios[radio].pending = number
  }
}

test "a delayed loan is made only if its circle is still there, and can still be broken" {
  // a and b swap numbers, c covers for b, and d has no part in it.
  world = World { ..row([1, 2, 3, 4], [2, 1, 3, 4], [9]), areas: [Area { radios: [1, 2] }] }
  in_factory(world, () => {
    set_changes_response(:status(429))
    process = start_command(apply)
    wait(45s)
    (radio, mishap) = (each(0..4), each(Mishap.all))
    befall(radio, mishap, 7)
    set_peer("controller", :ok)
    expect process.wait_for_exit(1h) is 0 | 1
    is_still_useful = radio == 3 or (radio == 2 and mishap is :takes_another_number)
    expect Peers.changes.has("a9") == is_still_useful
    expect Peers.radios.all(other => other.number != 9)
  })
}

// e can only reach its new number if a leaves the spare, for c to borrow. g has no part in it.
fn circle_that_needs_a_freed_spare() -> World {
  World {
    numbers: [900, 3, 2, 0, 1, 2, 5],
    numbering: [3, 1, 0, 2, 0, 1, 6],
    pairs: [(0, 1), (1, 2), (1, 3), (3, 4), (4, 5)],
    spares: [900],
  }
}

const quick_apply = "apply site.json --state state --timeout 5s --poll 50ms"

test "a loan is called off if a radio that it depends on goes down while the floor settles" {
  (state, exit_code, changes) =
    each(("down", 1, "g6"), ("live", 0, "g6 e900 b1 a3 f1 c900 d2 c0 e0"))
  in_factory(circle_that_needs_a_freed_spare(), () => {
    Peers.restarts_take = 50ms
    process = start_command("{quick_apply} --settle 2s")
    wait(1s)
    Peers.radios[0].state = state
    expect process.wait_for_exit(1m) == exit_code and changes_made() == changes
  })
}

test "a loan is called off if a radio that it depends on goes down while the controller is busy" {
  var world = circle_that_needs_a_freed_spare()
  world.numbers[6] = 6
  in_factory(world, () => {
    Peers.restarts_take = 50ms
    set_changes_response(:status(429))
    process = start_command("{quick_apply} {each("", "--until {Clock.now() + 1h}")}")
    wait(1s)
    Peers.radios[0].state = "down"
    wait(1s)
    set_peer("controller", :ok)
    expect process.wait_for_exit(1m) == 1 and changes_made() == ""
  })
}

// Holds up the run's first request, and meanwhile has the mishap befall a radio.
fn expect_no_borrower_left(
  world: World,
  radio: Int,
  mishap: Mishap,
  number: Int,
  has_window: Bool,
) {
  in_factory(world, () => {
    Peers.restarts_take = 10s
    set_changes_response(:status(429))
    process = start_command(if has_window { apply_within(24h) } else { apply })
    wait(45s)
    befall(radio, mishap, number)
    set_peer("controller", :ok)
    expect process.wait_for_exit(24h) is 0 | 1
    for at in Peers.asked { expect Peers.radios[at].number == world.numbering[at] }
  })
}

test "whatever befalls a radio of overlapping circles before their loan, no borrower is left" {
  var world = circle_that_needs_a_freed_spare()
  world.numbers[6] = 6
  (radio, mishap, number) = (each(0..7), each(Mishap.all), each(0, 3, 900))
  expect_no_borrower_left(world, radio, mishap, number, each(false, true))
}

test "whatever befalls a radio of any factory before a request, no borrower is left" (
  seed: u64,
  radio: u8,
  mishap: Mishap,
  number: Position?,
  has_window: Bool,
) {
  world = worlds.crowded(seed)
  at = Int(radio) % world.numbers.size
  expect_no_borrower_left(world, at, mishap, number.map(n => Int(n)) else 30, has_window)
}

// ## A circle in a window

test "a circle is finished if its restarts are quick enough, and else leaves its borrower" {
  in_factory(only_the_swap(), () => {
    Peers.restarts_take = each(2m, 4m)
    run = run_command(apply_within(17m))
    if Peers.restarts_take == 2m {
      expect run.exit_code == 0 and changes_made() == "a900 b1 a2"
    } else {
      expect run.exit_code == 1 and changes_made() == "a900 b1"
      expect run.stdout.ends_with(
        "{closing}Remaining:\n  a: is on 900 and needs 2, but its turn hasn't come\n"
      )
    }
  })
}

test "apply measures a circle against the time that's left when its turn comes" {
  // plan would skip the circle in the first window, and list it in the second.
  (left, takes, changes) = each((21m, 2m, "c7 d8 a900 b1 a2"), (23m, 4m, "c7 d8"))
  in_factory(swap_and_two_more(), () => {
    Peers.restarts_take = takes
    run = run_command(apply_within(left))
    expect changes_made() == changes and run.exit_code == if takes == 2m { 0 } else { 1 }
    expect run.stdout.ends_with("{closing}Remaining:\n{skipped_swap()}") == (takes == 4m)
  })
}

test "apply skips a circle that doesn't fit, and goes on to one that does" {
  in_factory(two_circles(), () => {
    run = run_command(apply_within(17m))
    expect run.exit_code == 1 and changes_made() == "d900 e4 d5" and run.stdout.contains(closing)
    expect run.stdout.count("in a circle whose 4 changes don't fit the window") == 3
  })
}

test "a delayed loan is called off once its circle no longer fits, unless it's in doubt" {
  (status, changes) = each((429, ""), (500, "a900 b1 a2"))
  in_factory(only_the_swap(), () => {
    set_changes_response(:status(status))
    process = start_command(apply_within(17m))
    wait(70s)
    set_peer("controller", :ok)
    expect process.wait_for_exit(1h) == if status == 429 { 1 } else { 0 }
    expect changes_made() == changes
    expect process.stdout().ends_with("{closing}Remaining:\n{skipped_swap()}") == (status == 429)
  })
}

test "work that becomes possible during a circle waits until the circle is finished" {
  world = World { ..swap_and_two_more(), numbering: [2, 1, 7, 4], pairs: [(0, 1), (2, 3)] }
  in_factory(world, () => {
    // c is held up by d's restart, either as a new change or as a request that has had its time.
    if each(false, true) { write_journal([given_up_entry("c", 3, 7, had_begun: false)]) }
    Peers.outside_restart(3, 4, Clock.now(), 1m)
    expect run_command(apply_within(1h)).exit_code == 0 and changes_made() == "a900 b1 a2 c7"
  })
}

test "a circle that can't go on doesn't keep other work from the window" {
  in_factory(World { ..two_circles(), spares: [900, 901] }, () => {
    Peers.radios[2].fate = each(Fate.is_refused, :rolls_back)
    run = run_command(apply_within(1h))
    expect run.exit_code == 1 and changes_made().ends_with("d900 e4 d5")
    expect not run.stdout.contains("Stopped")
  })
}

test "a later run takes a borrower off its spare before any other work" {
  areas: List<Area> = [Area { radios: [3], name: "Store" }]
  in_factory(World { ..swap_and_two_more(), numbers: [900, 1, 3, 4], areas }, () => {
    run = run_command("{apply_within(11m)} {each("", "--idle Store")}")
    expect run.exit_code == 1 and changes_made() == "a2"
  })
}

// Each radio is on the number that it began on or on its new one, with no change pending.
fn expect_no_spare_on_loan(world: World) {
  for at, radio in Peers.radios {
    expect radio.pending is none
    expect radio.number == world.numbers[at] or radio.number == world.numbering[at]
  }
}

test "if every change takes its usual time, no window ends with a spare on loan" (
  seed: u64,
  is_crowded: Bool,
  left: Minutes,
  is_quick: Bool,
) {
  world = worlds.either_kind(seed, is_crowded)
  in_factory(world, () => {
    // The slower restarts are confirmed at the last poll within the restart time.
    Peers.restarts_take = if is_quick { 1m } else { 2m + 29s }
    run = run_command(apply_within(1m * left))
    expect run.exit_code == if Peers.is_renumbered() { 0 } else { 1 }
    expect_no_spare_on_loan(world)
  })
}

// ## With a slow controller

test "a circle is only begun if it has time for a slow controller's readings too" {
  in_factory(only_the_swap(), () => {
    // The second window only turns out to be too short at the reading just before the loan.
    left = each(41_500ms, 42_500ms, 45s)
    began = Clock.now()
    (Peers.restarts_take, Peers.timeout, Peers.until) = (8500ms, 20s, began + left)
    let_readings_take(1s)
    run = run_command(
      "apply site.json --state state --timeout 20s --restart-time 9500ms --until {began + left}"
    )
    times = Peers.asked_at.map(time => (time - began).seconds())
    if left == 45s {
      expect run.exit_code == 0 and times == [2, 12, 22]
    } else {
      expect run.exit_code == 1 and times == []
      expect run.stdout.ends_with("{closing}Remaining:\n{skipped_swap()}")
    }
  })
}

test "the slowest reading still counts once the controller is quick, but not for single changes" {
  // The first reading takes 8 s. Then the swap needs 16 minutes, and 16 s for two more readings.
  (world, left, changes) = each(
    (only_the_swap(), 16m + 23s, ""),
    (only_the_swap(), 16m + 25s, "a900 b1 a2"),
    (row([1], [2]), 10m + 9s, "a2"),
  )
  in_factory(world, () => {
    let_readings_take(8s)
    process = start_command(apply_within(left))
    wait(1s)
    set_peer("controller", :ok)
    expect process.wait_for_exit(1h) == if changes == "" { 1 } else { 0 }
    expect changes_made() == changes
  })
}

type ReadingSeconds = Int where 0 <= it <= 9

type SettleSeconds = Int where 1 <= it <= 4

test "however slow its readings are, a controller that keeps its pace leaves no spare on loan" (
  seed: u64,
  is_crowded: Bool,
  reading: ReadingSeconds,
  left: Minutes,
  settle: SettleSeconds?,
) {
  world = worlds.either_kind(seed, is_crowded)
  in_factory(world, () => {
    // Each change is confirmed by the first poll, just within the restart time.
    (takes, until) = (1s * reading, Clock.now() + 20s + 5s * left)
    (Peers.restarts_take, Peers.timeout, Peers.until) = (1s, 20s, until)
    let_readings_take(takes)
    options = "--timeout 20s --poll 1s --restart-time {takes + 1200ms} --settle {settle else 0}s"
    run = run_command("apply site.json --state state {options} --until {until}")
    expect run.exit_code == if Peers.is_renumbered() { 0 } else { 1 }
    for at in Peers.asked { expect Peers.radios[at].number == world.numbering[at] }
  })
}

// ## With time to settle

test "apply only lends a spare if its circle has time to settle too" {
  (left, changes) = each((19m, ""), (21m, "a900 b1 a2"))
  in_factory(only_the_swap(), () => {
    Peers.restarts_take = 2m + 29s
    run = run_command("{apply_within(left)} --settle 2m")
    expect changes_made() == changes
    expect run.stdout.ends_with("{closing}Remaining:\n{skipped_swap()}") == (left == 19m)
  })
}

test "a circle is measured from the end of the wait that comes before it" {
  // d is back at 6:00, and the circle needs 20 minutes from 8:00.
  (left, changes) = each((27m + 50s, "c7 d8"), (28m + 10s, "c7 d8 a900 b1 a2"))
  in_factory(swap_and_two_more(), () => {
    (run, _) = timed_apply("--settle 2m --restart-time 3m --until {Clock.now() + left}")
    expect changes_made() == changes and lines_on_settling(run).size == Peers.changes.size - 1
    expect run.stdout.ends_with("{closing}Remaining:\n{skipped_swap()}") == (changes == "c7 d8")
  })
}

test "if every change is confirmed in its usual time, no settling leaves a spare on loan" (
  seed: u64,
  is_crowded: Bool,
  left: Minutes,
  settle: Seconds,
) {
  world = worlds.either_kind(seed, is_crowded)
  in_factory(world, () => {
    Peers.restarts_take = 2m + 29s
    run = run_command("{apply_within(3m * left)} {settling(1s * settle)}")
    expect run.exit_code == if Peers.is_renumbered() { 0 } else { 1 }
    expect lines_on_settling(run).size == max(Peers.changes.size - 1, 0)
    expect_no_spare_on_loan(world)
  })
}
