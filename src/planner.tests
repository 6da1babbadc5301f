import ./site
import ./timing { endless }
import ./worlds { Area, World, row }

fn radios_of(world: World, down: [Int] = []) -> Radios {
  var radios = Radios()
  for radio, number in world.numbers {
    radios[worlds.name(radio)] = Radio { number, is_live: not down.has(radio) }
  }

  radios
}

fn plan_for(world: World, down: [Int] = [], failed: [Text] = []) -> Plan {
  plan(site.parse(world.site_file()), radios_of(world, down), Set.of(failed))
}

// Writes a plan as "b3 a2", for b to 3 and then a to 2.
fn Plan.steps(self) -> Text {
  @changes.map(change => "{change.radio}{change.to}").join(" ")
}

test "a radio moves after those that hold its number" {
  expect plan_for(row([1, 2, 3], [2, 3, 4])).steps() == "c4 b3 a2"
  expect plan_for(row([1, 2, 3], [1, 2, 3])).steps() == ""
}

test "a radio that can't restart holds up only those that wait for it" {
  world = row([1, 2, 3], [2, 4, 5])
  expect plan_for(world, down: [1]).steps() == "c5"
  expect plan_for(world, failed: ["b"]).steps() == "c5"
  expect plan_for(World { ..world, areas: [Area { radios: [1] }] }).steps() == "c5"
}

test "a clash that's already there can be mended" {
  expect plan_for(row([1, 1], [1, 2])).steps() == "b2"
}

test "a circular wait is broken with a spare, and is left alone without one" {
  expect plan_for(row([1, 2, 3], [2, 3, 1], [9])).steps() == "a9 c1 b3 a2"
  expect plan_for(row([1, 2, 3], [2, 3, 1])).steps() == ""
}

test "a spare is given back and used again" {
  expect plan_for(row([1, 2, 3, 4], [2, 1, 4, 3], [9])).steps() == "a9 b1 a2 c9 d3 c4"
}

test "a spare is passed over if a nearby radio has it or is due to get it" {
  world = row([1, 2, 7], [2, 1, 8], [7, 8, 9])
  expect plan_for(world, down: [2]).steps() == "a9 b1 a2"
}

test "no spare is borrowed for a circle that also waits for a radio that's down" {
  expect plan_for(row([1, 2, 3, 1], [2, 1, 3, 4], [9]), down: [3]).steps() == ""
}

test "where two circles overlap, the radio that's in both borrows the spare" {
  // b swaps with a and also with d, and c is near them all.
  world = row([1, 2, 5, 1], [2, 1, 5, 2], [9])
  expect plan_for(world).steps() == "b9 a2 d2 b1"
}

test "overlapping circles can be broken with one loan" {
  world = World {
    numbers: [5, 1, 4, 3, 8, 4, 5, 6, 7],
    numbering: [7, 6, 7, 4, 4, 3, 2, 1, 8],
    pairs: [(0, 5), (2, 3), (2, 7), (3, 6), (3, 8), (4, 5), (5, 8)],
    spares: [20],
  }

  expect plan_for(world).steps() == "b6 g2 h1 d20 f3 e4 i8 a7 c7 d4"
}

test "a loan that would leave a radio on the only spare is dropped for one that's repaid" {
  world = World {
    numbers: [0, 2, 1, 3, 2, 0],
    numbering: [1, 3, 0, 2, 1, 3],
    pairs: [(1, 0), (2, 1), (3, 2), (4, 3), (5, 3)],
    spares: [30],
  }

  expect plan_for(world).steps() == "d30 b3 f3 a30 c0 a1 e1 d2"
}

type Position = Int where 0 <= it < 20

test "every planned change keeps the rules" (seed: u64, down: (Position, Position)) {
  world = worlds.generated(seed)
  is_live = List.filled_by(world.numbers.size, radio => radio != down.0 and radio != down.1)
  var numbers = copy world.numbers
  for change in plan_for(world, [down.0, down.1]).changes {
    radio = worlds.position(change.radio)
    expect is_live[radio] and not world.is_last_live(radio, is_live)
    expect world.near(radio, numbers.size).all(other => numbers[other] != change.to)
    expect change.from == numbers[radio] and change.from != world.numbering[radio]
    expect change.to == world.numbering[radio] or world.may_lend(change.to, radio, numbers)
    numbers[radio] = change.to
  }

  // No radio is left anywhere but where it began or on its new number.
  for radio, number in numbers {
    expect number == world.numbers[radio] or number == world.numbering[radio]
  }
}

test "wherever a plan is cut short, the next one repays every spare" {
  set_time_limit(120s)
  for seed in 0..1500 {
    world = worlds.crowded(u64(seed))
    site = site.parse(world.site_file())
    var numbers = copy world.numbers
    for change in plan_for(world).changes {
      numbers[worlds.position(change.radio)] = change.to

      // The controller needn't list the radios in the same order as before.
      var radios = Radios()
      for radio, number in reverse numbers { radios[worlds.name(radio)] = Radio { number } }
      expect plan(site, radios, Set()).after.all((_, radio) => not world.spares.has(radio.number))
    }
  }
}

// Which radios a full search may lend a spare to.
type Lending = freely | by_the_rules

// Tries every order of changes in which a radio goes to its new number, directly or by one spare.
fn can_finish(world: World, lending: Lending) -> Bool {
  all_live = List.filled(world.numbers.size, true)
  var seen = Set<List<Number>>(), states: List<List<Number>> = [world.numbers]
  while states.pop() is some(numbers) {
    if numbers == world.numbering { return true }
    for radio, goal in world.numbering {
      if numbers[radio] == goal or world.is_last_live(radio, all_live) { continue }
      spares = world.spares.filter(spare => {
        numbers[radio] == world.numbers[radio]
          and (lending is :freely or world.may_lend(spare, radio, numbers))
      })

      for to in spares + [goal] {
        if world.near(radio, numbers.size).any(other => numbers[other] == to) { continue }
        var next = copy numbers
        next[radio] = to
        if seen.add(next) { states.push(next) }
      }
    }
  }

  false
}

fn is_finished(world: World) -> Bool {
  plan_for(world).after.values().map(radio => radio.number) == world.numbering
}

test "small factories are finished whenever a full search can finish them" {
  for seed in 0..1000 {
    world = World { ..worlds.generated(u64(seed)), areas: [], spares: [20] }
    expect is_finished(world) == can_finish(world, :freely)
  }
}

test "with areas, and spares that are in use, only the rules on lending cost a finish" {
  var finished = 0, prevented = 0
  for seed in 0..1000 {
    world = worlds.generated(u64(seed))
    is_possible = can_finish(world, :by_the_rules)
    expect is_finished(world) == is_possible
    if is_possible { finished += 1 } else if can_finish(world, :freely) { prevented += 1 }
  }

  // README.md gives these counts.
  expect (finished, prevented) == (630, 10)
}

test "a circle stays unbroken if its only spare is due to a nearby radio" {
  world = row([1, 2, 7], [2, 1, 8], [8])
  expect can_finish(world, :freely) and plan_for(world).steps() == "c8"
}

test "the plan can miss an order that keeps the rules, and one more spare mends that" {
  // b and d swap, and need a spare that's only free once the other circle, which waits for d, has
  // been broken. The planner doesn't lend to a circle that waits for another.
  world = World {
    numbers: [1, 6, 3, 0, 5, 0, 2],
    numbering: [2, 0, 5, 6, 1, 3, 0],
    pairs: [(2, 0), (2, 3), (2, 6), (3, 0), (3, 1), (4, 5), (5, 6), (6, 0), (6, 4)],
    spares: [6, 3, 2],
  }

  expect can_finish(world, :by_the_rules) and plan_for(world).steps() == ""
  expect is_finished(World { ..world, spares: world.spares + [20] })
}

test "with enough spares, a radio is only left if it, or one that it waits for, can't restart" (
  seed: u64,
  down: Position,
  failed: Position,
) {
  world = World { ..worlds.generated(seed), spares: List.filled_by(10, at => Number(20 + at)) }
  is_live = List.filled_by(world.numbers.size, radio => radio != down)
  after = plan_for(world, [down], [worlds.name(failed)]).after.values()
  for radio, goal in world.numbering {
    is_held_up = (world.waited_for(radio, world.numbers) + [radio]).any(
      other => other == down or other == failed or world.is_last_live(other, is_live)
    )
    expect after[radio].number == if is_held_up { world.numbers[radio] } else { goal }
  }
}

test "each planned loan has a way on that can be followed, without the plan's other changes" (
  seed: u64,
  is_crowded: Bool,
  has_window: Bool,
) {
  world = worlds.either_kind(seed, is_crowded)
  site = site.parse(world.site_file())
  changes = if has_window { plan_within(world, endless).changes } else { plan_for(world).changes }
  var radios = radios_of(world)
  for at, change in changes {
    expect is_useful(site, radios, change, way_on(site, changes[at..]))
    radios[change.radio] = Radio { number: change.to }
  }
}

// ## Within a window

fn plan_within(world: World, room: Int, down: [Int] = []) -> Plan {
  site = site.parse(world.site_file())
  var schedule = Schedule(site, radios_of(world, down), Set())
  schedule.fill(site, room)
}

test "a change that waits for a circle doesn't come between the circle's changes" {
  // b and c swap numbers, and a waits for b.
  world = World {
    numbers: [5, 1, 2, 6],
    numbering: [1, 2, 1, 6],
    pairs: [(0, 3), (3, 1), (1, 2)],
    spares: [9],
  }

  expect plan_for(world).steps() == "b9 a1 c1 b2"
  expect plan_within(world, endless).steps() == "b9 c1 b2 a1"
  expect plan_within(world, 3).steps() == "b9 c1 b2"
  expect plan_within(world, 2).steps() == ""
}

test "a change that waits for a circle is no part of its loan's way on" {
  world = World { ..spare_behind_a_swap(), numbers: [5, 1, 2, 7, 4], spares: [9] }
  changes = plan_for(world).changes
  way = way_on(site.parse(world.site_file()), changes)
  expect changes.map(change => change.radio) == ["b", "a", "c", "b"]
  expect way.map(change => change.radio) == ["b", "c", "b"]
}

test "a circle's later loans count toward its size" {
  world = World {
    numbers: [0, 2, 1, 3, 2, 0],
    numbering: [1, 3, 0, 2, 1, 3],
    pairs: [(1, 0), (2, 1), (3, 2), (4, 3), (5, 3)],
    spares: [30],
  }

  expect plan_within(world, 8).steps() == "d30 b3 f3 a30 c0 a1 e1 d2"
  expect plan_within(world, 7).steps() == ""
}

type Room = Int where 0 <= it <= 30

// Fails at a change that breaks a rule, and returns the numbers that the plan leaves.
fn check_within(world: World, plan: Plan) -> List<Number> {
  var numbers = copy world.numbers, borrowers = List<Int>(), awaited = List<Int>()
  for change in plan.changes {
    radio = worlds.position(change.radio)
    expect not world.is_last_live(radio, List.filled(numbers.size, true))
    expect world.near(radio, numbers.size).all(other => numbers[other] != change.to)
    expect change.from == numbers[radio] and change.from != world.numbering[radio]

    // Only what the borrowers wait for comes between a circle's changes.
    if borrowers.is_empty() { awaited = world.waited_for(radio, numbers) }
    expect borrowers.is_empty() or awaited.has(radio)

    if change.to == world.numbering[radio] {
      borrowers.retain(other => other != radio)
    } else {
      expect world.may_lend(change.to, radio, numbers)
      borrowers.push(radio)
    }

    numbers[radio] = change.to
  }

  expect borrowers.is_empty()
  numbers
}

test "any window's plan keeps the rules, repays its loans and leaves nothing that would fit" (
  seed: u64,
  is_crowded: Bool,
  room: Room,
) {
  world = worlds.either_kind(seed, is_crowded)
  plan = plan_within(world, room)
  numbers = check_within(world, plan)
  expect plan.changes.size <= room and plan.after.values().map(radio => radio.number) == numbers
  expect plan_within(World { ..world, numbers }, room - plan.changes.size).changes.is_empty()
}

test "an endless window finishes the same radios as no window, and its length is enough for that" {
  set_time_limit(120s)
  for seed in 0..1000 {
    for world in [worlds.generated(u64(seed)), worlds.crowded(u64(seed))] {
      whole = plan_within(world, endless)
      expect whole.after == plan_for(world).after
      expect plan_within(world, whole.changes.size) == whole
    }
  }
}

test "a radio that's on a spare goes first, with the changes that it waits for" {
  // d is on the spare, and waits for c.
  world = World { numbers: [1, 1, 2, 9], numbering: [5, 5, 3, 2], pairs: [(2, 3)], spares: [9] }
  expect plan_for(world).steps() == "a5 b5 c3 d2"
  expect plan_within(world, endless).steps() == "c3 d2 a5 b5"
  expect plan_within(world, 1).steps() == "c3"
}

// a is on a spare, and waits for b, which swaps numbers with c. d is free to move.
fn spare_behind_a_swap() -> World {
  World {
    numbers: [8, 1, 2, 6, 4],
    numbering: [1, 2, 1, 7, 4],
    pairs: [(0, 4), (4, 1), (1, 2)],
    spares: [8, 9],
  }
}

test "a circle that a radio on a spare waits for goes first, if it fits" {
  (room, steps) = each((5, "b9 c1 b2 a1 d7"), (3, "b9 c1 b2"), (2, "d7"))
  expect plan_within(spare_behind_a_swap(), room).steps() == steps
}

test "wherever a window's plan is cut short, the next one repays every spare" {
  set_time_limit(120s)
  for seed in 0..1500 {
    var world = worlds.crowded(u64(seed))
    for change in plan_within(world, endless).changes {
      world.numbers[worlds.position(change.radio)] = change.to
      if not world.numbers.has(30) { continue }
      expect plan_within(world, endless).after.all((_, radio) => radio.number != 30)
    }
  }
}

test "a plan that was cut short among circles that can't be broken one at a time is carried on" {
  world = World {
    ..worlds.crowded(4663),
    numbers: [0, 2, 1, 3, 1, 2, 30, 4, 2, 3, 1, 0, 1, 0, 1, 2, 3, 2, 0, 3, 1, 2, 0, 1, 0],
  }

  expect plan_within(world, endless).after.all((_, radio) => radio.number != 30)
}

test "a circle's changes include freeing a spare that it can't be broken without" {
  // c, d, e and f are in two circles. c has to borrow the spare from a, which waits for b and so e.
  world = World {
    numbers: [30, 3, 2, 0, 1, 2],
    numbering: [3, 1, 0, 2, 0, 1],
    pairs: [(0, 1), (1, 2), (1, 3), (3, 4), (4, 5)],
    spares: [30],
  }

  expect plan_within(world, 8).steps() == "e30 b1 a3 f1 c30 d2 c0 e0"
  expect plan_within(world, 7).steps() == ""
  expect plan_within(World { ..world, spares: [30, 31] }, 8).steps() == "d31 c0 e0 f1 d2 b1 a3"
}

test "a window's plan only finds that a circle needs a spare if an endless one leaves it too" {
  set_time_limit(120s)
  for seed in 0..1000 {
    // A radio begins on the only spare, so that some circles depend on others to free it.
    var world = worlds.crowded(u64(seed))
    world.numbers[seed % world.numbers.size] = 30
    after = plan_within(world, endless).after
    for room in [0, 4] {
      for name, finding in plan_within(world, room).findings {
        is_left = radio_named(after, name).number != world.numbering[worlds.position(name)]
        expect is_left or finding is not :needs_spare
      }
    }
  }
}
