import ../../share/plate { cut_at, plate_at }

// The grid lines nearest to a path's left, top, right and bottom.
fn bounds(path: Str) -> List<Int> {
  pairs = path.replace("M", " ").replace("Z", "").trim().split(' ').list()
  xs = pairs.map(pair => pair.cut(',').0.to_int() else never)
  ys = pairs.map(pair => pair.cut(',').1?.to_int() else never)
  [xs.min(), ys.min(), xs.max(), ys.max()].map(at => ((at else never) + 50) / 100)
}

expect bounds(of_plate(plate_at("B3:E4"))) == [1, 2, 5, 4]

test "a crack is drawn on its line, wherever crust is left beside it" {
  crust = Crust { plates: [plate_at("A1:B1"), plate_at("C2:D3")] }
  expect bounds(of_crack(cut_at("A1:D4 B"), crust)) == [2, 0, 2, 3]
  expect bounds(of_crack(cut_at("C1:D4 3"), crust)) == [2, 3, 4, 3]
  expect of_crack(cut_at("A2:B4 3"), crust) == ""
}

expect of_target(cut_at("B3:C3 B")) == "M200,200 250,250 200,300 150,250Z"

expect of_target(cut_at("A3:B4 3"))
  == "M0,300 50,350 100,300 50,250ZM100,300 150,350 200,300 150,250Z"
