// Hiding crystals. Nothing here looks at a rival's, so no answer or refusal can give them away.
import calls
import server/backend { Tx }
import server/private_rows { Private }
import ../share/game { Hoard }
import ./access
import ./limits
import ./soundness
import ./state { State }

// Hiding them again moves them, or keeps them where they are, and others can't tell which. Either
// makes the player ready, if their page has shown as many upheavals as the lake has had.
//
// A page from a release that didn't count those may still be open, and sends no `upheavals_seen`.
// With 0 for that, it goes on working, but can't make a guest ready on a lake that has had one.
// allow(mass-assignment): the player chooses both the column and the row.
export mutation hide(
  edit db: State,
  edit tx: Tx,
  id: Text,
  squares: Hoard,
  upheavals_seen: Size = 0,
) {
  claim succeeds
    == ((old db).lakes.row(id) is some(open)
      and open.game is none
      and open.has_player(tx.user_id)
      and (open.host_id == tx.user_id or upheavals_seen == open.upheavals)
      and every square in squares {
        square.column < open.setup.width and square.row < open.setup.height
      })

  claim if succeeds { soundness.hoard_of(db, id, tx.user_id) == squares }
  claim if succeeds { db.lakes.row(id)?.asked_again.has(tx.user_id) == false }
  claim db.hoards.differs_only_at(old db.hoards, (id, tx.user_id))

  var lake = access.joined_lake(db, tx.user_id, id)
  access.check_gathering(lake)
  if upheavals_seen != lake.upheavals and not access.is_host(lake, tx.user_id) {
    limits.refuse_unrecorded(edit tx, "The host has changed the lake. Take another look first.")
  }

  if not squares.all(square => lake.setup.whole().carries(square)) {
    fail calls.invalid("Choose squares that are on the lake.")
  }

  db.hoards.put((id, tx.user_id), Private(tx.user_id, squares))
  if lake.asked_again.swap_remove(tx.user_id) is not none { db.lakes.put(id, lake) }
}
