// Squares, and the rectangles of crust that they make up.
//
// Grid lines are numbered from 0 at the lake's left and top edges. A square has the numbers of the
// lines to its left and above it.
import json { Json }
import ./setup { max_side }

pub type Line = Int where 0 <= it <= max_side

pub data Square { column: Line, row: Line } where column < max_side and row < max_side

pub Square is Json

// A plate lies between four grid lines.
pub data Plate { left: Line, top: Line, right: Line, bottom: Line }
  where left < right and top < bottom

pub Plate is Json

// A cut runs down between two columns, or across between two rows.
pub type Direction = down | across

// A cut can't miss its plate or run along an edge, so it always leaves two plates.
pub data Cut { plate: Plate, direction: Direction, line: Line }
  where crosses(plate, direction, line), "A cut has to cross its plate."

pub Cut is Json

fn crosses(plate: Plate, direction: Direction, line: Line) -> Bool {
  match direction {
    :down => plate.left < line < plate.right
    :across => plate.top < line < plate.bottom
  }
}

pub fn Plate.width(self) -> Int { @right - @left }
pub fn Plate.height(self) -> Int { @bottom - @top }
pub fn Plate.area(self) -> Int { @width() * @height() }

pub fn Plate.carries(self, square: Square) -> Bool {
  // All four of the square's edges are within the plate's.
  claim result
    == (@left <= square.column
      and square.column + 1 <= @right
      and @top <= square.row
      and square.row + 1 <= @bottom)

  @left <= square.column < @right and @top <= square.row < @bottom
}

// Its squares, in reading order.
pub fn Plate.squares(self) -> List<Square> {
  claim every square: Square { result.has(square) == @carries(square) }

  var squares = List<Square>()
  for row in @top..@bottom {
    for column in @left..@right { squares.push(Square { column, row }) }
  }

  squares
}

// Every way to cut it. A single square has none.
pub fn Plate.cuts(self) -> List<Cut> {
  claim every cut: Cut { result.has(cut) == (cut.plate == self) }

  var cuts = List<Cut>()
  for line in @left + 1..@right { cuts.push(Cut { plate: self, direction: :down, line }) }
  for line in @top + 1..@bottom { cuts.push(Cut { plate: self, direction: :across, line }) }
  cuts
}

// The two plates that the cut leaves, with the left or upper one first.
pub fn Cut.pieces(self) -> (Plate, Plate) {
  claim result.0.area() + result.1.area() == @plate.area()
  claim every square: Square {
    @plate.carries(square) == (result.0.carries(square) or result.1.carries(square))
      and not (result.0.carries(square) and result.1.carries(square))
  }

  // They part along the line that was chosen.
  claim @line == if @direction is :down { result.0.right } else { result.0.bottom }

  match @direction {
    :down => (Plate { ..@plate, right: @line }, Plate { ..@plate, left: @line })
    :across => (Plate { ..@plate, bottom: @line }, Plate { ..@plate, top: @line })
  }
}

// ## Names
// People know columns by letters and rows by numbers, as in a spreadsheet.

pub fn column_name(column: Line) -> Text { "{Char(u8(column) + 'A')}" }

pub fn Square.name(self) -> Text { "{column_name(@column)}{@row + 1}" }

pub fn Plate.name(self) -> Text {
  first = Square { column: @left, row: @top }
  last = Square { column: @right - 1, row: @bottom - 1 }
  if first == last { first.name() } else { "{first.name()}–{last.name()}" }
}

pub fn Cut.name(self) -> Text {
  match @direction {
    :down => "{@plate.name()} between {column_name(@line - 1)} and {column_name(@line)}"
    :across => "{@plate.name()} between {@line} and {@line + 1}"
  }
}
