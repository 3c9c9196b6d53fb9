// Who may see and do what. Queries and mutations get their rows from these functions, and don't
// test the user themselves.
import calls
import server/backend { User }
import server/private_rows
import ../share/game { Seat }
import ../share/plate { Square }
import ./lake { Lake }
import ./soundness
import ./state { State }

// The lakes where the user has a seat, with their ids, newest first.
pub fn own_lakes(db: State, user_id: Str) -> List<(Text, Lake)> {
  db.lakes.all_with_key(it => it.player, user_id).reversed().to_list()
}

// A lake's id can't be guessed, so whoever has it has been invited.
pub fn linked_lake(db: State, id: Str) -> Lake {
  db.lakes.get(id) else fail calls.not_found("There's no lake here. Its host may have closed it.")
}

pub fn joined_lake(db: State, user_id: Str, id: Str) -> Lake {
  lake = linked_lake(db, id)
  _ = own_seat(lake, user_id)
  lake
}

pub fn own_seat(lake: Lake, user_id: Str) -> Seat {
  lake.seat_of(user_id) else fail calls.forbidden("You don't have a seat at this lake.")
}

pub fn hosted_lake(db: State, user_id: Str, id: Str) -> Lake {
  lake = linked_lake(db, id)
  if not is_host(lake, user_id) { fail calls.forbidden("Only the host can do that.") }
  lake
}

pub fn is_host(lake: Lake, user_id: Str) -> Bool { lake.host_id == user_id }

pub fn is_removed(lake: Lake, user_id: Str) -> Bool { lake.removed_ids.has(user_id) }

// Only the host is told whom they've removed, and only while they can let them back in.
pub fn removed_ids(lake: Lake, user_id: Str) -> List<Text> {
  if is_host(lake, user_id) and lake.game is none { lake.removed_ids.keys() } else { [] }
}

// Only a game's players are told of its rematch.
pub fn rematch(db: State, lake: Lake, user_id: Str) -> Lake? {
  if lake.has_player(user_id) { db.lakes.get(try lake.rematch_id) } else { none }
}

// Seats and crystals can only change before the game.
pub fn check_gathering(lake: Lake) {
  if lake.game is not none { fail calls.invalid("The game has already started.") }
}

// ## Crystals

// It's public that a player has hidden their crystals, but not where.
pub fn has_hidden(db: State, id: Str, player_id: Str) -> Bool { db.hoards.has((id, player_id)) }

pub fn own_crystals(db: State, user: User, id: Str) -> List<Square> {
  claim result.is_empty() or db.hoards.row((id, user.id))?.owner == user.id
  claim result == soundness.hoard_of(db, id, user.id)

  stored = db.hoards.get((id, user.id)) else return []
  stored.read(private_rows.read_as(user.id)) else return []
}
