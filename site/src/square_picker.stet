// The whole crust, on which a player marks the squares for their crystals.
import ../../share/game { crystals_each, Seat }
import ../../share/plate { Plate, Square }
import ./board { Board, Drawing, Rock }
import ./gem { GemsOn }

pub view SquarePicker(whole: Plate, seat: Seat, marked: List<Square>, on.mark: List<Square>) {
  var visited = Square { column: 0, row: 0 }

  // The Tab key stops only here, and the arrow keys go to the other squares. It stays on the lake
  // even if that shrinks.
  live cursor = nearest(whole, @visited.column, @visited.row)

  fn move_cursor(columns: Int, rows: Int) {
    @visited = nearest(whole, @cursor.column + columns, @cursor.row + rows)
    Window.focus("square-{@visited.column}-{@visited.row}")
  }

  <Board whole={whole}>
    <Drawing whole={whole} aria-hidden="true">
      <Rock plate={whole}/>
      for square in marked key square.name() {
        <GemsOn class="own" square={square} seats={[seat]}/>
      }
    </Drawing>
    <div
      class="squares"
      role="group"
      aria-label="Squares of the lake"
      on.keydown.left.prevent={move_cursor(-1, 0)}
      on.keydown.right.prevent={move_cursor(1, 0)}
      on.keydown.up.prevent={move_cursor(0, -1)}
      on.keydown.down.prevent={move_cursor(0, 1)}
    >
      for square in whole.squares() key square.name() {
        <button
          class="plain"
          id="square-{square.column}-{square.row}"
          tabindex={if square == @cursor { 0 } else { -1 }}
          aria-label={square.name()}
          aria-pressed={marked.has(square)}
          on.click={
            @visited = square
            on.mark(toggled(marked, square))
          }
        ></button>
      }
    </div>
  </Board>
}

fn nearest(whole: Plate, column: Int, row: Int) -> Square {
  Square { column: column.clamp(0, whole.right - 1), row: row.clamp(0, whole.bottom - 1) }
}

// A fourth mark takes the place of the oldest.
fn toggled(marked: [Square], square: Square) -> List<Square> {
  if marked.has(square) { return marked.filter(other => other != square) }
  marked[if marked.size < crystals_each { 0 } else { 1 }..] + [square]
}
