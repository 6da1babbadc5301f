import ./controller { State }

// Returns what radio a reserves, after it was asked to go from 1 to 2 at revision 5.
fn reserved(number: Number, state: State, revision: Int, pending_number: Number?) -> List<Number> {
  var readings = Readings()
  readings["a"] = Reading { number, state, revision, pending_number }
  open = still_open([Entry { radio: "a", from: 1, to: 2, revision: 5 }], readings)
  radios = radios_from(readings, open)
  radio = radios.get("a") else panic("a has a reading")
  Set.of(radio.reserved).keys()
}

test reserved {
  1, :live, 5, none       => [1, 2]  // The request may still arrive.
  1, :live, 4, none       => [1, 2]  // The reading is out of date.
  1, :live, 6, 2          => [1, 2]  // The restart hasn't begun.
  2, :restarting, 6, none => [1, 2]
  2, :down, 6, none       => [1, 2]
  2, :live, 6, none       => []
  1, :live, 6, none       => []  // It came back on its old number.
}

test "a change is kept for a radio that the controller doesn't list" {
  entry = Entry { radio: "gone", from: 1, to: 2, revision: 5 }
  expect still_open([entry], Readings()) == [entry]
}
