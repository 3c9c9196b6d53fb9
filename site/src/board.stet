// The pieces that a lake is drawn from.
import ../../share/crust { Crust }
import ../../share/plate { column_name, Plate }
import ./outline { unit }

// A lake, with its columns and rows labeled. Its children are laid over the lava.
pub view Board(whole: Plate, children: view()) {
  <div class="board" style.--columns={whole.width()} style.--rows={whole.height()}>
    <div class="column-names" aria-hidden="true">
      for column in 0..whole.right { <span>{column_name(column)}</span> }
    </div>
    <div class="row-names" aria-hidden="true">
      for row in 1..=whole.bottom { <span>{row}</span> }
    </div>
    <div class="lava">children()</div>
  </div>
}

pub view Drawing(whole: Plate, children: view(), ...svg) {
  <svg viewBox="0 0 {whole.width() * unit} {whole.height() * unit}" ...>children()</svg>
}

// A small picture of a lake.
pub view Thumbnail(whole: Plate, crust: Crust) {
  <div class="thumbnail lava" style.--columns={whole.width()} style.--rows={whole.height()}>
    <Drawing whole={whole} aria-hidden="true">
      for plate in crust.plates key plate.name() { <Slab plate={plate} crust={crust}/> }
    </Drawing>
  </div>
}

pub view Rock(plate: Plate) {
  <path class="rock" d={outline.of_plate(plate)}/>
}

// One of a crust's plates. Glass has streaks and a bright rim, so it needs no color to be told from
// rock.
pub view Slab(plate: Plate, crust: Crust) {
  if crust.quenched.has(plate) {
    <path class="glass" data-glass={plate.name()} d={outline.of_plate(plate)}/>
  } else {
    <Rock plate={plate}/>
  }
}

// What rock and glass are filled with. The page draws this once.
pub view Textures() {
  <svg class="sr-only" aria-hidden="true">
    <pattern id="rock" width="400" height="400" patternUnits="userSpaceOnUse">
      <rect width="400" height="400" fill="#2b2626"/>
      <image href="/rock.svg" width="400" height="400"/>
    </pattern>
    <pattern
      id="glass"
      width="70"
      height="70"
      patternUnits="userSpaceOnUse"
      patternTransform="rotate(35)"
    >
      <rect width="70" height="70" fill="#17384a"/>
      <rect width="16" height="70" fill="#4d8299"/>
      <rect x="23" width="4" height="70" fill="#7fb0c4"/>
    </pattern>
  </svg>
}
