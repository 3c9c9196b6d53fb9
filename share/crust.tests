import ./plate { plate_at }

// The order of the list mustn't matter, so this tries it both ways.
fn biggest_of(names: [Str]) -> Plate? {
  plates = names.map(name => plate_at(name))
  expect Crust { plates }.biggest() == Crust { plates: plates.reversed() }.biggest()
  Crust { plates }.biggest()
}

test "area decides, and not length or position" {
  expect biggest_of(["A1:H1", "F2:H4"]) == plate_at("F2:H4")
}

test "a tie goes to the higher corner, even if it's further right" {
  expect biggest_of(["A2:B3", "D1:D4"]) == plate_at("D1:D4")
}

test "a tie in one row goes to the corner on the left" {
  expect biggest_of(["C1:D2", "A1:A4"]) == plate_at("A1:A4")
}

expect biggest_of([]) is none
