// The picture of a game: its plates, the cracks between them, and the crystals that may be seen.
import ../../share/crust { Crust }
import ../../share/game { Game, Seat }
import ../../share/plate { Plate, Square }
import ./board { Drawing, Slab }
import ./gem { GemsOn }
import ./outline { unit }

pub view Position(
  whole: Plate,
  game: Game,
  own_seat: Seat?,
  own_crystals: [Square],
  quenchable: [Plate] = [],
) {
  live doomed = if game.is_over() { none } else { game.crust.biggest() }
  live exposed = game.exposed()

  <Drawing whole={whole} role="img" aria-label={description(game, own_crystals)}>
    if game.turns.is_empty() and game.rounds.last() is some(round) {
      <Sinking plate={round.sunk} crust={game.crust} key={game.rounds.size}/>
    }
    for plate in game.crust.plates key plate.name() { <Slab plate={plate} crust={game.crust}/> }
    if @doomed is some(plate) and plate != whole {
      <path class="doomed" d={outline.of_plate(plate)}/>
    }
    for plate in quenchable key plate.name() { <Dots plate={plate}/> }
    <Cracks game={game}/>
    for square in Set.of(@exposed.map(crystal => crystal.square)).keys() key square.name() {
      owners = @exposed.filter(crystal => crystal.square == square).map(crystal => crystal.seat)
      <circle
        class="pit"
        cx={outline.middle(square.column)}
        cy={outline.middle(square.row)}
        r="46"
      />
      <GemsOn class="exposed" square={square} seats={owners}/>
    }
    for plate in game.crust.plates key plate.name() {
      if plate.area() == 1 and plate != @doomed { continue }
      <AreaTag whole={whole} plate={plate} is_doomed={plate == @doomed} taken={own_crystals}/>
    }
    if own_seat is some(seat) {
      for square in own_crystals.filter(it => game.crust.carries(it)) key square.name() {
        <GemsOn class="own seat-{seat}" square={square} seats={[seat]}/>
      }
    }
  </Drawing>
}

view Sinking(plate: Plate, crust: Crust) {
  <g class="sinking"><Slab plate={plate} crust={crust}/></g>
}

// These are well inside the plate's edge, so that they don't hide the cut that's being tried.
view Dots(plate: Plate) {
  <rect
    class="dots"
    x={plate.left * unit + 20}
    y={plate.top * unit + 20}
    width={plate.width() * unit - 40}
    height={plate.height() * unit - 40}
    rx="12"
  />
}

// Each cut glows in its maker's color, since it hints at what they're protecting.
view Cracks(game: Game) {
  turns = game.all_turns()

  for i, turn in turns key i {
    <path
      class="crack seat-{turn.seat}"
      class.newest={i == turns.size - 1}
      class.missed={turn.is_missed}
      pathLength="1"
      d={outline.of_crack(turn.cut, game.crust)}
    />
  }
}

// It's on the plate's first square that has no crystal, and grows with the lake to stay readable.
view AreaTag(whole: Plate, plate: Plate, is_doomed: Bool, taken: [Square]) {
  spot = plate.squares().first_where(square => not taken.has(square))
    else Square { column: plate.left, row: plate.top }
  scale = 0.35 + F64(max(whole.width(), whole.height())) / 12.0

  <g
    class="area"
    class.next={is_doomed}
    data-plate={plate.name()}
    transform="translate({spot.column * unit + 12} {spot.row * unit + 12}) scale({scale})"
  >
    <circle cx="16" cy="16" r="18"/>
    <text x="16" y="23">{plate.area()}</text>
  </g>
}

// The same picture, for a screen reader.
fn description(game: Game, own_crystals: [Square]) -> Text {
  plates = game.crust.plates.map(plate => {
    carried = own_crystals.filter(square => plate.carries(square)).map(square => square.name())
    cargo: Text = if carried.is_empty() { "" } else { ", with your {carried.join(", ")}" }
    glass = if game.crust.quenched.has(plate) { ", quenched" } else { "" }
    "{plate.name()}, area {plate.area()}{glass}{cargo}"
  })

  "Plates afloat: {plates.join("; ")}"
}
