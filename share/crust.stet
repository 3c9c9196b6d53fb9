// The plates that are afloat, and which of them sinks next.
import json { Json }
import ./plate { Cut, Plate, Square }

pub data Crust {
  plates: List<Plate>,
  quenched: List<Plate> = [],  // the plates that were turned to glass, even if they've since sunk
}

pub Crust is Json

pub fn Crust.carries(self, square: Square) -> Bool {
  claim result == (@layers(square) > 0)

  @plates.any(plate => plate.carries(square))
}

// The plates that can still be cut.
pub fn Crust.cuttable(self) -> List<Plate> {
  claim every plate: Plate {
    result.has(plate) == (@plates.has(plate) and not @is_final(plate))
  }

  @plates.filter(plate => plate.area() > 1 and not @quenched.has(plate))
}

pub fn Crust.cuts(self) -> List<Cut> { @cuttable().flat_map(plate => plate.cuts()) }

pub fn Crust.can_be_cut(self) -> Bool {
  claim result == any plate in @plates { not @is_final(plate) }

  @plates.any(plate => plate.area() > 1 and not @quenched.has(plate))
}

// The crust that a cut leaves, along with any quench. The cut's plate has to be afloat.
pub fn Crust.after(self, cut: Cut, quench: Plate? = none) -> Crust {
  // No crust is made or lost, and no plates come to overlap.
  claim every square: Square { result.layers(square) == @layers(square) }
  claim result.plates.size == @plates.size + 1

  // The two pieces take their plate's place, and no other plate changes.
  claim is_permutation(result.plates + [cut.plate], @plates + [cut.pieces().0, cut.pieces().1])
  claim result.quenched == if quench is some(glass) { @quenched + [glass] } else { @quenched }

  at = @plates.find(cut.plate) else panic("only a plate that's afloat is cut")
  (first, second) = cut.pieces()
  var plates = copy @plates, quenched = copy @quenched
  plates[at] = first
  plates.push(second)
  if quench is some(glass) { quenched.push(glass) }
  Crust { plates, quenched }
}

// The plate that would sink if the round ended now.
pub fn Crust.biggest(self) -> Plate? {
  claim (result is none) == @plates.is_empty()
  claim if result is some(found) { @is_biggest(found) }

  @plates.min_by(plate => (-plate.area(), plate.top, plate.left))
}

// Takes away the biggest plate, and returns it.
pub fn Crust.sink(edit self) -> Plate {
  claim (old self).is_biggest(result)
  claim @plates.size == old @plates.size - 1
  claim is_permutation(@plates + [result], old @plates)
  claim @quenched == old @quenched

  // No square goes under unless it was on that plate.
  claim every square: Square {
    @layers(square) == (old self).layers(square) - (if result.carries(square) { 1 } else { 0 })
  }

  biggest = @biggest() else panic("a game ends before its crust runs out")
  at = @plates.find(biggest) else never
  @plates.remove(at)
}

// How many plates lie on a square.
pub spec fn Crust.layers(self, square: Square) -> Int {
  @plates.count(plate => plate.carries(square))
}

// It's quenched or a single square, so it stays as it is until it sinks.
pub spec fn Crust.is_final(self, plate: Plate) -> Bool {
  @quenched.has(plate) or (plate.right == plate.left + 1 and plate.bottom == plate.top + 1)
}

// The brief's rule, written without the code's helpers.
pub spec fn Crust.is_biggest(self, plate: Plate) -> Bool {
  @plates.has(plate) and every other in @plates { sinks_no_later(plate, other) }
}

pub spec fn sinks_no_later(a: Plate, b: Plate) -> Bool {
  area_a = (a.right - a.left) * (a.bottom - a.top)
  area_b = (b.right - b.left) * (b.bottom - b.top)
  is_read_first = a.top < b.top or (a.top == b.top and a.left <= b.left)
  area_a > area_b or (area_a == area_b and is_read_first)
}
