// The ragged edges of plates, as SVG paths. A grid line always wavers in the same way, so the two
// sides of a crack fit together.
import ../../share/plate { Direction, Line, Plate }

// A square's side, in the drawing's units.
pub const unit = 100

// How far a plate's edge lies inside its grid line, and how often it changes course.
const inset = 6
const stride = 25

fn waver(line: Line, along: Int) -> Int {
  step = along / stride
  (step * step * 7 + step * line * 5 + line * 3) % 11 - 5
}

// The points along a grid line, between two of the lines that cross it.
fn edge(direction: Direction, line: Line, from: Line, to: Line, offset: Int) -> List<Text> {
  var points = List<Text>()
  for along in from * unit + stride / 2..to * unit by stride {
    aside = line * unit + offset + waver(line, along)
    points.push(if direction is :down { "{aside},{along}" } else { "{along},{aside}" })
  }

  points
}

pub fn of_plate(plate: Plate) -> Text {
  Plate { left, top, right, bottom } = plate
  points = edge(:across, top, left, right, inset)
    + edge(:down, right, top, bottom, -inset)
    + edge(:across, bottom, left, right, -inset).reversed()
    + edge(:down, left, top, bottom, inset).reversed()
  "M{points.join(" ")}Z"
}
