// Opening a lake, and gathering its players.
import server/backend { Tx }
import ../share/setup { Setup }
import ./account
import ./lake { Lake, Player }
import ./state { State }

// Returns the new lake's id, which can't be guessed, and so serves as its invitation.
export mutation open(edit db: State, edit tx: Tx, setup: Setup) -> Text {
  id = tx.new_id()
  host = Player { id: tx.user_id, name: account.name_of(db, tx.user_id) }
  db.lakes.insert(id, Lake { setup, host_id: tx.user_id, players: [host] })
  id
}
