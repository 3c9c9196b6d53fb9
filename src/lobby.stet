// Opening a lake, and gathering its players.
import calls
import server/backend { Tx }
import ../share/game { max_players }
import ../share/setup { Setup }
import ./access
import ./account
import ./lake { is_salamander, Lake, Player }
import ./limits
import ./state { State }
import ./talk

// Returns the new lake's id, which can't be guessed, and so serves as its invitation.
export mutation open(edit db: State, edit tx: Tx, setup: Setup) -> Text {
  claim succeeds
    == (limits.unfinished_lakes(old db, tx.user_id) < 20
      and limits.recent_lakes(old db, tx.user_id, tx.now) < 100)

  if limits.why_not_open(db, tx.user_id, tx.now) is some(reason) {
    limits.refuse_unrecorded(edit tx, reason)
  }

  (id, players) = (tx.new_id(), [person(db, tx.user_id)])
  db.lakes.insert(id, Lake { setup, host_id: tx.user_id, players, opened_at: tx.now })
  id
}

export mutation join(edit db: State, edit tx: Tx, id: Text) {
  claim succeeds
    == ((old db).lakes.row(id) is some(was)
      and (was.has_player(tx.user_id)
        or (was.game is none and was.players.size < 6 and not was.removed_ids.has(tx.user_id))))
  claim if succeeds { db.lakes.row(id)?.has_player(tx.user_id) == true }

  var lake = access.linked_lake(db, id)
  if lake.has_player(tx.user_id) { return }
  if access.is_removed(lake, tx.user_id) {
    fail calls.forbidden("The host has removed you from this lake.")
  }

  add_player(edit lake, person(db, tx.user_id))
  db.lakes.put(id, lake)
}

export mutation leave(edit db: State, edit tx: Tx, id: Text) {
  free_seat(edit db, id, access.joined_lake(db, tx.user_id, id), tx.user_id)
}

export mutation remove_player(edit db: State, edit tx: Tx, id: Text, player_id: Text) {
  var lake = access.hosted_lake(db, tx.user_id, id)
  if lake.has_player(player_id) and not is_salamander(player_id) { lake.removed_ids.add(player_id) }
  free_seat(edit db, id, lake, player_id)
}

// This gives no seat. It only lets the person take one.
export mutation let_back_in(edit db: State, edit tx: Tx, id: Text, player_id: Text) {
  claim succeeds
    == ((old db).lakes.row(id) is some(was) and was.host_id == tx.user_id and was.game is none)
  claim if succeeds { db.lakes.row(id)?.removed_ids.has(player_id) == false }

  var lake = access.hosted_lake(db, tx.user_id, id)
  access.check_gathering(lake)
  lake.removed_ids.swap_remove(player_id)
  db.lakes.put(id, lake)
}

export mutation close(edit db: State, edit tx: Tx, id: Text) {
  lake = access.hosted_lake(db, tx.user_id, id)
  access.check_gathering(lake)
  clear_crystals(edit db, id, lake)
  talk.clear(edit db.remarks, id)
  db.lakes.remove(id)
}

fn clear_crystals(edit db: State, id: Str, lake: Lake) {
  claim every key: (Text, Text) {
    if key.0 == id and lake.has_player(key.1) {
      db.hoards.row(key) is none
    } else {
      identical(db.hoards.row(key), (old db).hoards.row(key))
    }
  }

  for player in lake.players { db.hoards.remove((id, player.id)) }
}

fn person(db: State, user_id: Str) -> Player {
  Player { id: user_id, name: account.name_of(db, user_id) }
}

pub fn add_player(edit lake: Lake, player: Player) {
  access.check_gathering(lake)
  if lake.players.size >= max_players { fail calls.invalid("Every seat at this lake is taken.") }
  lake.players.push(player)
}

fn free_seat(edit db: State, id: Str, take lake: Lake, player_id: Str) {
  access.check_gathering(lake)
  if access.is_host(lake, player_id) {
    fail calls.invalid("The host can't leave, but can close the lake.")
  }

  lake.players.retain(player => player.id != player_id)
  lake.asked_again.swap_remove(player_id)
  db.hoards.remove((id, player_id))
  db.lakes.put(id, lake)
}
