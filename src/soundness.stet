// What claims say of the saved lakes and their crystals. None of this runs.
import server/private_rows
import ../share/fair_play
import ../share/game { Crystal }
import ../share/plate { Square }
import ./lake { Lake }
import ./state { State }

// The squares that a player chose at this lake, or none if they haven't yet.
pub spec fn hoard_of(db: State, id: Str, player_id: Str) -> [Square] {
  stored = db.hoards.row((id, player_id)) else return []
  hoard = stored.read(private_rows.read_as(player_id)) else return []
  hoard
}

// Everyone's crystals, by seat.
pub spec fn crystals_at(db: State, id: Str, lake: Lake) -> [Crystal] {
  range_list(0, lake.players.size).flat_map(seat => crystals_of(db, id, lake, seat))
}

pub spec fn crystals_of(db: State, id: Str, lake: Lake, seat: Int) -> [Crystal] {
  player = lake.players.get(seat) else return []
  hoard_of(db, id, player.id).map(square => Crystal { seat, square })
}

// ## What every change keeps true

// Only a lake's players have crystals there, and those are on the lake.
pub spec fn has_sound_hoards(db: State, id: Str) -> Bool {
  every player_id: Text {
    if db.hoards.row((id, player_id)) is some(stored) {
      stored.owner == player_id
        and db.lakes.row(id) is some(lake)
        and lake.has_player(player_id)
        and every square in hoard_of(db, id, player_id) {
          square.column < lake.setup.width and square.row < lake.setup.height
        }
    }
  }
}

pub proof fn new_server_is_sound(id: Text) { claim has_sound_hoards(State {}, id) }

pub spec fn keeps_hoards(before: State, after: State) -> Bool {
  every id: Text {
    if has_sound_hoards(before, id) { has_sound_hoards(after, id) }
  }
}

// A game starts on a whole lake, once its players have all hidden their crystals. After that it
// changes only by a fair turn against those crystals.
pub spec fn moves_fairly(before: State, after: State, id: Str) -> Bool {
  lake = after.lakes.row(id) else return true
  game = lake.game else return true
  was = before.lakes.row(id) else return false
  if was.game is some(earlier) {
    return game == earlier or fair_play.follows(earlier, game, crystals_at(before, id, lake))
  }

  fair_play.is_opening(game, lake.setup.whole(), lake.players.size)
    and every player in lake.players { after.hoards.row((id, player.id)) is not none }
}
