// Tests write squares and plates as players read them, such as "B3" and "A1:D4".

pub fn square(name: Str) -> Square {
  Square { column: Int(name[0] - 'A'), row: (name[1..].to_int() else never) - 1 }
}

pub fn squares(names: Str) -> List<Square> { names.split(' ').list().map(name => square(name)) }

pub fn plate_at(name: Str) -> Plate {
  (from, to) = name.cut(':')
  (first, last) = (square(from), square(to else from))
  Plate { left: first.column, top: first.row, right: last.column + 1, bottom: last.row + 1 }
}

// "A1:D4 B" cuts to the right of column B, and "A1:D4 2" cuts below row 2.
pub fn cut_at(name: Str) -> Cut {
  (plate, some(line)) = name.cut(' ') else never
  match line.to_int() {
    some(row) => Cut { plate: plate_at(plate), direction: :across, line: row }
    none => Cut { plate: plate_at(plate), direction: :down, line: Int(line[0] - 'A') + 1 }
  }
}

// A move is a cut, and perhaps a plate to quench, as in "A1:D4 C + D1:D4".
pub fn move_at(name: Str) -> (Cut, Plate?) {
  (cut, quench) = name.cut_text(" + ")
  (cut_at(cut), quench.map(plate => plate_at(plate)))
}

expect square("C2") == Square { column: 2, row: 1 }
expect square("L12").name() == "L12"
expect plate_at("B2:D3").name() == "B2–D3" and plate_at("B2").name() == "B2"
expect plate_at("B2:C3").squares() == squares("B2 C2 B3 C3")
expect cut_at("B2:D3 B").pieces() == (plate_at("B2:B3"), plate_at("C2:D3"))
expect cut_at("B2:D3 2").pieces() == (plate_at("B2:D2"), plate_at("B3:D3"))

test "a plate can be cut along each line inside it, and no other" {
  expect plate_at("B2:D3").cuts().map(cut => cut.name())
    == ["B2–D3 between B and C", "B2–D3 between C and D", "B2–D3 between 2 and 3"]
  expect plate_at("B2").cuts().is_empty()
  expect not crosses(plate_at("B2:D3"), :down, each(0, 1, 4, 5))
  expect not crosses(plate_at("B2:D3"), :across, each(0, 1, 3, 4))
}
