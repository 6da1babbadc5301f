// The factories that the tests of several subjects use.
import ../worlds { Area, World, row }

// a and b swap numbers, and c stays as it is.
pub fn swap_world() -> World { row([1, 2, 3], [2, 1, 3], [9]) }

// c is two hops from a, and d is three.
pub fn four_in_a_row() -> World { row([1, 2, 3, 4], [1, 2, 7, 8]) }

pub fn five_apart() -> World {
  World { numbers: [1, 1, 1, 1, 1], numbering: [9, 9, 9, 9, 9], pairs: [] }
}

// a and b swap numbers, and c and d are free to move.
pub fn swap_and_two_more() -> World {
  World { numbers: [1, 2, 3, 4], numbering: [2, 1, 7, 8], pairs: [(0, 1)], spares: [900] }
}

// a, b and c take each other's numbers, and d and e swap theirs.
pub fn two_circles() -> World {
  World {
    numbers: [1, 2, 3, 4, 5],
    numbering: [2, 3, 1, 5, 4],
    pairs: [(0, 1), (1, 2), (0, 2), (3, 4)],
    spares: [900],
  }
}

pub fn only_the_swap() -> World { row([1, 2], [2, 1], [900]) }

// a is free to move. b is the only radio of Store, and waits for its neighbor c.
pub fn store_world() -> World {
  World {
    numbers: [3, 5, 6],
    numbering: [7, 6, 9],
    pairs: [(1, 2)],
    areas: [Area { radios: [1], name: "Store" }],
    spares: [900],
  }
}

pub fn three_apart() -> World {
  World { numbers: [1, 2, 3], numbering: [7, 8, 9], pairs: [] }
}
