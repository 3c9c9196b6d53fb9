// The pieces that a lake is drawn from.
import ../../share/crust { Crust }
import ../../share/plate { column_name, Plate }
import ./outline { unit }

// A lake, with its columns and rows labeled. Its children are laid over the lava.
pub view Board(whole: Plate, children: view()) {
  <div class="board" style.--columns={whole.width()} style.--rows={whole.height()}>
    <div class="column-names" aria-hidden="true">
      for column in 0..whole.right { <span>{column_name(column)}</span> }
    </div>
    <div class="row-names" aria-hidden="true">
      for row in 1..=whole.bottom { <span>{row}</span> }
    </div>
    <div class="lava">children()</div>
  </div>
}

pub view Drawing(whole: Plate, children: view(), ...svg) {
  <svg viewBox="0 0 {whole.width() * unit} {whole.height() * unit}" ...>children()</svg>
}

// A small picture of a lake.
pub view Thumbnail(whole: Plate, crust: Crust) {
  <div class="thumbnail lava" style.--columns={whole.width()} style.--rows={whole.height()}>
    <Drawing whole={whole} aria-hidden="true">
      for plate in crust.plates key plate.name() { <Rock plate={plate}/> }
    </Drawing>
  </div>
}

pub view Rock(plate: Plate) {
  <path class="rock" d={outline.of_plate(plate)}/>
}

// The texture that fills every Rock. The page draws this once.
pub view RockTexture() {
  <svg class="sr-only" aria-hidden="true">
    <pattern id="rock" width="400" height="400" patternUnits="userSpaceOnUse">
      <rect width="400" height="400" fill="#2b2626"/>
      <image href="/rock.svg" width="400" height="400"/>
    </pattern>
  </svg>
}
