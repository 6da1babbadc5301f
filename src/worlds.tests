// Small made-up factories for tests, and the rules in SPEC.md's words. Nothing here calls the
// program's own rules.
import json
import random
import ./site { Number }

// An area with no name is called Hall0, Hall1 and so on, by its position.
pub data Area { radios: List<Int>, working: Bool = true, name: Text? = none }

// Radios are known by position, and named a, b, c and so on.
pub data World {
  numbers: List<Number>,
  numbering: List<Number>,
  pairs: List<(Int, Int)>,
  areas: List<Area> = [],
  spares: List<Number> = [],
}

pub fn name(radio: Int) -> Text { "{Char(u8(97 + radio))}" }

pub fn position(name: Str) -> Int { Int(name[0]) - 97 }

// Each radio is a neighbor of the next.
pub fn row(numbers: [Number], numbering: [Number], spares: [Number] = []) -> World {
  pairs = List.filled_by(numbers.size - 1, radio => (Int(radio), radio + 1))
  World { numbers: copy numbers, numbering: copy numbering, pairs, spares: copy spares }
}

// Few numbers are in use, so that most radios wait for another. Some spares are also in use.
pub fn generated(seed: u64) -> World {
  var rng = random.new(seed), world = World { numbers: [], numbering: [], pairs: [] }
  size = 2 + rng.below(9)
  for a in 0..size {
    for b in 0..size {
      if a != b and rng.below(size) == 0 { world.pairs.push((a, b)) }
    }
  }

  world.numbers = world.clash_free_numbers(size, edit rng)
  world.numbering = world.clash_free_numbers(size, edit rng)
  for _ in 0..rng.below(3) { world.spares.push(Number(rng.below(12))) }
  for _ in 0..rng.below(3) {
    radios = List.filled_by(1 + rng.below(3), _ => Int(rng.below(size)))
    world.areas.push(Area { radios, working: rng.below(4) > 0 })
  }

  world
}

fn World.clash_free_numbers(self, size: Size, edit rng: random.Rng) -> List<Number> {
  var numbers = List<Number>()
  while numbers.size < size {
    number = Number(rng.below(size))
    radio = numbers.size
    if not @near(radio, size).any(other => numbers.get(other) == number) { numbers.push(number) }
  }

  numbers
}

// A long, narrow hall with one spare, whose numbers are packed so tightly that its circles overlap.
pub fn crowded(seed: u64) -> World {
  var rng = random.new(seed), world = World { numbers: [], numbering: [], pairs: [], spares: [30] }
  size = 14 + rng.below(13)
  for radio in 1..size { world.pairs.push((radio, max(0, radio - 1 - rng.below(3)))) }
  world.numbers = world.packed_numbers(size, edit rng)
  world.numbering = world.packed_numbers(size, edit rng)
  world
}

pub fn either_kind(seed: u64, is_crowded: Bool) -> World {
  if is_crowded { crowded(seed) } else { generated(seed) }
}

// Each radio takes the lowest free number, in a random order.
fn World.packed_numbers(self, size: Size, edit rng: random.Rng) -> List<Number> {
  var numbers = List.filled(size, Number(1007)), order = List.filled_by(size, radio => Int(radio))
  rng.shuffle(edit order)
  for radio in order {
    taken = @near(radio, size).map(other => numbers[other])
    numbers[radio] = 0
    while taken.has(numbers[radio]) { numbers[radio] += 1 }
  }

  numbers
}

fn World.are_neighbors(self, a: Int, b: Int) -> Bool { @pairs.has((a, b)) or @pairs.has((b, a)) }

// Returns the radio's neighbors and their neighbors, among the first `size` radios.
pub fn World.near(self, radio: Int, size: Size) -> List<Int> {
  all = List.filled_by(size, other => Int(other))
  neighbors = all.filter(other => @are_neighbors(radio, other))
  all.filter(
    other => other != radio and neighbors.any(next => next == other or @are_neighbors(next, other))
  )
}

// Returns the radios that hold this one's new number, those that hold theirs, and so on.
pub fn World.waited_for(self, radio: Int, numbers: [Number]) -> List<Int> {
  var reached = List<Int>(), waiters: List<Int> = [radio]
  while waiters.pop() is some(waiter) {
    for other in @near(waiter, numbers.size) {
      if numbers[other] == @numbering[waiter] and not reached.has(other) {
        reached.push(other)
        waiters.push(other)
      }
    }
  }

  reached
}

// NOTES.md's rules on spares: the radio is in a circular wait, and none nearby is due to get it.
pub fn World.may_lend(self, spare: Number, radio: Int, numbers: [Number]) -> Bool {
  @spares.has(spare)
    and @waited_for(radio, numbers).has(radio)
    and @near(radio, numbers.size).all(other => @numbering[other] != spare)
}

pub fn World.is_last_live(self, radio: Int, is_live: [Bool]) -> Bool {
  @areas.any(
    area => area.working
      and area.radios.has(radio)
      and area.radios.all(r => r == radio or not is_live[r])
  )
}

pub fn World.site_file(self) -> Text {
  var neighbors = Map<Text, List<Text>>(), numbering = Map<Text, Int>(), areas = List<Text>()
  for radio, number in @numbering {
    neighbors[name(radio)] = @pairs.filter(pair => pair.0 == radio).map(pair => name(pair.1))
    numbering[name(radio)] = number
  }

  for at, area in @areas {
    radios = json.encode(area.radios.map(name))
    called = area.name else "Hall{at}"
    areas.push("\"{called}\": \{\"radios\": {radios}, \"working\": {area.working}\}")
  }

  """
    \{
      "neighbors": {json.encode(neighbors)},
      "areas": \{{areas.join(", ")}\},
      "numbering": {json.encode(numbering)},
      "spares": {json.encode(@spares)}
    \}
    """
}
