// What claims say of the saved lakes and their crystals. None of this runs.
import server/private_rows
import ../share/game { Crystal }
import ../share/plate { Square }
import ./lake { Lake }
import ./state { State }

// The squares that a player chose at this lake, or none if they haven't yet.
pub spec fn hoard_of(db: State, id: Str, player_id: Str) -> [Square] {
  stored = db.hoards.row((id, player_id)) else return []
  hoard = stored.read(private_rows.read_as(player_id)) else return []
  hoard
}

// Everyone's crystals, by seat.
pub spec fn crystals_at(db: State, id: Str, lake: Lake) -> [Crystal] {
  range_list(0, lake.players.size).flat_map(seat => crystals_of(db, id, lake, seat))
}

pub spec fn crystals_of(db: State, id: Str, lake: Lake, seat: Int) -> [Crystal] {
  player = lake.players.get(seat) else return []
  hoard_of(db, id, player.id).map(square => Crystal { seat, square })
}
