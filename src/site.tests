// Four radios in a row, whose ends are far enough apart to share a number.
const valid = `
  {
    "neighbors": {"a": ["b"], "b": ["c"], "c": ["d"], "d": []},
    "areas": {"Paint": {"radios": ["a", "b"]}, "Store": {"radios": ["d"], "working": false}},
    "numbering": {"a": 0, "b": 2, "c": 1007, "d": 0},
    "spares": [9]
  }
  `

// Returns why the valid file is refused once one piece of it is replaced.
fn refusal(piece: Str, replacement: Str) -> Text {
  _ = parse(valid.replace(piece, replacement)) catch e { return e.reason }
  "accepted"
}

test "an area is working unless it says otherwise" {
  site = parse(valid)
  expect site.areas.get("Paint")?.working == true and site.areas.get("Store")?.working == false
}

test refusal {
  `"b": 2`, `"b": 0`         => "the numbering gives 0 to a and b, which are nearby"
  `"c": 1007`, `"c": 0`      => "the numbering gives 0 to a and c, which are nearby"
  `"b": 2, `, ""             => "the numbering leaves out b"
  `"b": 2`, `"b": 2, "x": 3` => `"x", in the numbering, has no entry in the neighbor map`
  `["c"]`, `["x"]`           => `"x", in the neighbors of b, has no entry in the neighbor map`
  `["a", "b"]`, `["x"]`      => `"x", in the area Paint, has no entry in the neighbor map`
  `["c"]`, `["b"]`           => "b is listed as its own neighbor"
  `["a", "b"]`, "[]"         => "the area Paint has no radios"
  `"d"`, `"d\n"`             => `the name "d\n" is blank or can't be printed`
  "Paint", ""                => `the name "" is blank or can't be printed`
}

test "a number out of range, a misspelled field and a repeated name are refused" {
  expect refusal("1007", "1008").contains("0 to 1007")
  expect refusal("[9]", "[-1]").contains("0 to 1007")
  expect refusal("working", "wroking").contains("wroking")
  expect refusal(`"d": []`, `"d": [], "a": []`) != "accepted"
  expect refusal("Store", "Paint") != "accepted"
}
