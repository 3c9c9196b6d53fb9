// Playing again. The first player to ask hosts a new lake like the old one, and the rest join it.
import calls
import server/backend { After, Tx, User }
import ../share/game { max_players }
import ./access
import ./lake { is_salamander }
import ./lobby
import ./salamanders
import ./state { State }

// Returns the new lake's id.
export mutation play_again(_user: User, id: Text) -> After<Request, Text> {
  After(Request { id, seed: salamanders.new_seed() })
}

pub data Request { id: Text, seed: u64 }

pub Request is backend.Change {
  fn save(self, _user: User, edit db: State, edit tx: Tx) -> Text {
    var lake = access.joined_lake(db, tx.user_id, @id)
    if lake.game?.is_over() != true { fail calls.invalid("This game isn't over yet.") }

    if lake.rematch_id is some(next_id) and db.lakes.get(next_id) is some(next) {
      // Someone who is too late for a seat, or has been removed, goes there to watch.
      has_room = next.game is none and next.players.size < max_players
      if has_room and not access.is_removed(next, tx.user_id) {
        lobby.join(edit db, edit tx, next_id)
      }

      return next_id
    }

    new_id = lobby.open(edit db, edit tx, lake.setup)
    count = lake.players.count(player => is_salamander(player.id))
    salamanders.seat(edit db, tx.user_id, new_id, count, @seed)
    lake.rematch_id = new_id
    db.lakes.put(@id, lake)
    new_id
  }
}
