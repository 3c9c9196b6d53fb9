// The ragged edges of plates, as SVG paths. A grid line always wavers in the same way, so the two
// sides of a crack fit together.
import ../../share/crust { Crust }
import ../../share/plate { Cut, Direction, Line, Plate, Square }

// A square's side, in the drawing's units.
pub const unit = 100

// How far a plate's edge lies inside its grid line, and how often it changes course.
const inset = 6
const stride = 25

// The middle of a column or a row.
pub fn middle(line: Line) -> Int { line * unit + unit / 2 }

fn point(direction: Direction, aside: Int, along: Int) -> Text {
  if direction is :down { "{aside},{along}" } else { "{along},{aside}" }
}

fn waver(line: Line, along: Int) -> Int {
  step = along / stride
  (step * step * 7 + step * line * 5 + line * 3) % 11 - 5
}

// The points along a grid line, between two of the lines that cross it.
fn edge(direction: Direction, line: Line, from: Line, to: Line, offset: Int) -> List<Text> {
  var points = List<Text>()
  for along in from * unit + stride / 2..to * unit by stride {
    points.push(point(direction, line * unit + offset + waver(line, along), along))
  }

  points
}

pub fn of_plate(plate: Plate) -> Text {
  Plate { left, top, right, bottom } = plate
  points = edge(:across, top, left, right, inset)
    + edge(:down, right, top, bottom, -inset)
    + edge(:across, bottom, left, right, -inset).reversed()
    + edge(:down, left, top, bottom, inset).reversed()
  "M{points.join(" ")}Z"
}

// The lines at which a cut begins and ends.
fn ends(cut: Cut) -> (Line, Line) {
  Plate { left, top, right, bottom } = cut.plate
  if cut.direction is :down { (top, bottom) } else { (left, right) }
}

// The parts of a cut that still have crust on either side.
pub fn of_crack(cut: Cut, crust: Crust) -> Text {
  (from, to) = ends(cut)
  var path = "", is_joined = false
  for at in from..to {
    is_shore = [cut.line - 1, cut.line].any(side => {
      (column, row) = if cut.direction is :down { (side, at) } else { (at, side) }
      crust.carries(Square { column, row })
    })

    if is_shore {
      path.add(if is_joined { " " } else { "M" })
      path.add(edge(cut.direction, cut.line, at, at + 1, 0).join(" "))
    }

    is_joined = is_shore
  }

  path
}

// A chain of diamonds, which covers the points that are nearer to this cut than to any other line.
pub fn of_target(cut: Cut) -> Text {
  (from, to) = ends(cut)
  var path = ""
  for at in from..to {
    corners = [
      (cut.line * unit, at * unit),
      (middle(cut.line), middle(at)),
      (cut.line * unit, (at + 1) * unit),
      (middle(cut.line - 1), middle(at)),
    ]
    path.add("M{corners.map(((aside, along)) => point(cut.direction, aside, along)).join(" ")}Z")
  }

  path
}
