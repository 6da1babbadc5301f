import ./site
import ./worlds { Area, World, row }

fn plan_for(world: World, down: [Int] = [], failed: [Text] = []) -> Plan {
  var radios = Radios()
  for radio, number in world.numbers {
    radios[worlds.name(radio)] = Radio { number, is_live: not down.has(radio) }
  }

  plan(site.parse(world.site_file()), radios, Set.of(failed))
}

// Writes a plan as "b3 a2", for b to 3 and then a to 2.
fn Plan.steps(self) -> Text {
  @changes.map(change => "{change.radio}{change.to}").join(" ")
}

test "a radio moves after those that hold its number" {
  expect plan_for(row([1, 2, 3], [2, 3, 4])).steps() == "c4 b3 a2"
  expect plan_for(row([1, 2, 3], [1, 2, 3])).steps() == ""
}

test "a radio that can't restart holds up only those that wait for it" {
  world = row([1, 2, 3], [2, 4, 5])
  expect plan_for(world, down: [1]).steps() == "c5"
  expect plan_for(world, failed: ["b"]).steps() == "c5"
  expect plan_for(World { ..world, areas: [Area { radios: [1] }] }).steps() == "c5"
}

test "a clash that's already there can be mended" {
  expect plan_for(row([1, 1], [1, 2])).steps() == "b2"
}

type Position = Int where 0 <= it < 20

test "every planned change keeps the rules" (seed: u64, down: (Position, Position)) {
  world = worlds.generated(seed)
  is_live = List.filled_by(world.numbers.size, radio => radio != down.0 and radio != down.1)
  var numbers = copy world.numbers
  for change in plan_for(world, [down.0, down.1]).changes {
    radio = worlds.position(change.radio)
    expect is_live[radio] and not world.is_last_live(radio, is_live)
    expect world.near(radio, numbers.size).all(other => numbers[other] != change.to)
    expect change.from == numbers[radio] and change.from != world.numbering[radio]
    numbers[radio] = change.to
  }

  // No radio is left anywhere but where it began or on its new number.
  for radio, number in numbers {
    expect number == world.numbers[radio] or number == world.numbering[radio]
  }
}
