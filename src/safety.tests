import ./site

// Four radios in a row. Paint has a and b, Press has b, c and d, and the idle Store has only d.
const row = `
  {
    "neighbors": {"a": ["b"], "b": ["c"], "c": ["d"], "d": []},
    "areas": {
      "Paint": {"radios": ["a", "b", "a"]},
      "Press": {"radios": ["b", "c", "d"]},
      "Store": {"radios": ["d"], "working": false}
    },
    "numbering": {"a": 1, "b": 2, "c": 3, "d": 4}
  }
  `

// Says whether a radio may move to a number, when `others` differ from the row's numbering.
fn may_move(radio: Str, to: Number, others: [(Text, Radio)] = []) -> Bool {
  factory = site.parse(row)
  var radios = Radios()
  for name, number in factory.numbering { radios[name] = Radio { number } }
  for (name, other) in others { radios[name] = other }

  from = radios.get(radio)?.number else panic("the radio is in the row")
  allows(factory, radios, Change { radio, from, to })
}

test "a number is taken within two hops, and free beyond them" {
  expect not may_move("a", 2) and not may_move("a", 3) and may_move("a", 4)
  expect not may_move("d", 3) and not may_move("d", 2) and may_move("d", 1)
}

test "a radio that's down keeps its number" {
  expect not may_move("a", 3, [("c", Radio { number: 3, is_live: false })])
}

test "an unconfirmed change reserves both numbers, whichever one the radio shows" {
  c = Radio { number: each(3, 7), is_live: each(true, false), reserved: [3, 7] }
  expect not may_move("a", 3, [("c", c)]) and not may_move("a", 7, [("c", c)])
  expect may_move("a", 8, [("c", c)])
}

test "each of a radio's working areas needs another that's live, with no change in doubt" {
  a = each(Radio { number: 1, is_live: false }, Radio { number: 1, reserved: [1, 7] })
  expect may_move("b", 9) and not may_move("b", 9, [("a", a)])
}

test "a radio that's listed twice isn't its own backup" {
  expect not may_move("a", 9, [("b", Radio { number: 2, is_live: false })])
}

test "an idle area's only radio may restart" { expect may_move("d", 9) }
