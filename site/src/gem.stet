// Crystals. Each seat has its own shape as well as its own color, for those who can't tell the
// colors apart.
import ../../share/game { Seat }
import ../../share/plate { Square }
import ./outline

const shapes: [Str] = [
  "0,-34 24,0 0,34 -24,0",
  "0,-34 19,-18 19,18 0,34 -19,18 -19,-18",
  "-17,-24 17,-24 31,-7 0,30 -31,-7",
  "0,-32 31,22 24,27 -24,27 -31,22",
  "-16,-26 16,-26 26,-16 26,16 16,26 -16,26 -26,16 -26,-16",
  "0,-35 12,-12 35,0 12,12 0,35 -12,12 -35,0 -12,-12",
]

view Facets(seat: Seat) {
  <polygon class="body" points={shapes[seat]}/>
  <polygon class="face" points={shapes[seat]} transform="translate(-2 -3) scale(0.5)"/>
}

// A crystal in a line of text.
pub view Gem(seat: Seat, is_lost: Bool = false) {
  <svg class="gem seat-{seat}" class.lost={is_lost} viewBox="-38 -38 76 76" aria-hidden="true">
    <Facets seat={seat}/>
  </svg>
}

// The crystals on one square of a Drawing. If there are several, they stand in a ring.
pub view GemsOn(square: Square, seats: [Seat], ...g) {
  (x, y) = (outline.middle(square.column), outline.middle(square.row))
  (radius, scale) = if seats.size == 1 { (0, 1.0) } else { (24, 0.8 - 0.07 * F64(seats.size)) }

  <g transform="translate({x} {y})" data-square={square.name()} ...>
    for i, seat in seats key seat {
      angle = 360 * i / seats.size - 45
      <g
        class="seat-{seat}"
        transform="rotate({angle}) translate(0 {-radius}) rotate({-angle}) scale({scale})"
      >
        <Facets seat={seat}/>
      </g>
    }
  </g>
}
