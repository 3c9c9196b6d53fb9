// Hiding crystals. Nothing here looks at a rival's, so no answer or refusal can give them away.
import calls
import server/backend { Tx }
import server/private_rows { Private }
import ../share/game { Hoard }
import ./access
import ./soundness
import ./state { State }

// Hiding them again moves them.
// allow(mass-assignment): the player chooses both the column and the row.
export mutation hide(edit db: State, edit tx: Tx, id: Text, squares: Hoard) {
  claim succeeds
    == (db.lakes.row(id) is some(open)
      and open.game is none
      and open.has_player(tx.user_id)
      and every square in squares {
        square.column < open.setup.width and square.row < open.setup.height
      })

  claim if succeeds { soundness.hoard_of(db, id, tx.user_id) == squares }
  claim db.hoards.differs_only_at(old db.hoards, (id, tx.user_id))

  lake = access.joined_lake(db, tx.user_id, id)
  access.check_gathering(lake)
  if not squares.all(square => lake.setup.whole().carries(square)) {
    fail calls.invalid("Choose squares that are on the lake.")
  }

  db.hoards.put((id, tx.user_id), Private(tx.user_id, squares))
}
