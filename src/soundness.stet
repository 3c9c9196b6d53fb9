// What claims say of the saved lakes and their crystals. None of this runs.
import server/private_rows { Private }
import ../share/fair_play
import ../share/game { Crystal, Hoard }
import ../share/plate { Plate, Square }
import ../share/setup { Setup }
import ./lake { is_salamander, Lake }
import ./state { State }

// The squares that a player chose at this lake, or none if they haven't yet.
pub spec fn hoard_of(db: State, id: Str, player_id: Str) -> [Square] {
  stored = db.hoards.row((id, player_id)) else return []
  hoard = stored.read(private_rows.read_as(player_id)) else return []
  hoard
}

// Everyone's crystals, by seat.
pub spec fn crystals_at(db: State, id: Str, lake: Lake) -> [Crystal] {
  range_list(0, lake.players.size).flat_map(seat => crystals_of(db, id, lake, seat))
}

pub spec fn crystals_of(db: State, id: Str, lake: Lake, seat: Int) -> [Crystal] {
  player = lake.players.get(seat) else return []
  hoard_of(db, id, player.id).map(square => Crystal { seat, square })
}

// ## What every change keeps true

// The hoard is this player's, and all its squares are on the plate.
pub spec fn lies_on(whole: Plate, stored: Private<Hoard>, player_id: Str) -> Bool {
  stored.read(private_rows.read_as(player_id)) is some(hoard)
    and every square in hoard { whole.carries(square) }
}

// Only a lake's players have crystals there, and those are on the lake.
spec fn has_sound_hoards(db: State, id: Str) -> Bool {
  every player_id: Text {
    if db.hoards.row((id, player_id)) is some(stored) {
      db.lakes.row(id) is some(lake)
        and lake.has_player(player_id)
        and lies_on(lake.setup.whole(), stored, player_id)
    }
  }
}

pub spec fn keeps_hoards(before: State, after: State) -> Bool {
  every id: Text {
    if has_sound_hoards(before, id) { has_sound_hoards(after, id) }
  }
}

spec fn has_everyone_hidden(db: State, id: Str, lake: Lake) -> Bool {
  every player in lake.players { db.hoards.row((id, player.id)) is not none }
}

// A game starts on a whole lake, once its players have all hidden their crystals. After that they
// and their crystals are fixed, and it changes only by a fair turn against those crystals.
pub spec fn moves_fairly(before: State, after: State, id: Str) -> Bool {
  lake = after.lakes.row(id) else return true
  game = lake.game else return true
  was = before.lakes.row(id) else return false
  earlier = was.game
    else return fair_play.is_opening(game, lake.setup.whole(), lake.players.size)
      and fair_play.allows(game, lake.setup.whole(), lake.setup.quenches)
      and has_everyone_hidden(after, id, lake)

  lake.setup == was.setup
    and lake.players.map(player => player.id) == was.players.map(player => player.id)
    and (every player_id: Text {
      identical(after.hoards.row((id, player_id)), before.hoards.row((id, player_id)))
    })
    and (game == earlier or fair_play.follows(earlier, game, crystals_at(before, id, lake)))
}

// ## Nobody is caught out

// The lake has become wider or taller, or gives less time for a cut.
pub spec fn is_upheaval(was: Setup, now: Setup) -> Bool {
  now.width > was.width or now.height > was.height or now.pace.limit < was.pace.limit
}

pub spec fn is_ready(db: State, id: Str, lake: Lake, player_id: Str) -> Bool {
  db.hoards.row((id, player_id)) is not none and not lake.asked_again.has(player_id)
}

// A guest becomes ready only by their own call, and doesn't stay so through an upheaval. A game
// starts only if everyone is ready.
pub spec fn catches_nobody_out(before: State, after: State, id: Str, user_id: Str) -> Bool {
  was = before.lakes.row(id) else return true
  lake = after.lakes.row(id) else return true
  every player in lake.players {
    if is_ready(after, id, lake, player.id) {
      player.id == lake.host_id
        or is_salamander(player.id)
        or (not is_upheaval(was.setup, lake.setup)
          and (player.id == user_id or is_ready(before, id, was, player.id)))
    } else {
      lake.game is none or was.game is not none
    }
  }
}

// So a page that has a lake's count of upheavals, however old it is, shows no smaller a lake and
// no more time than there is.
pub spec fn counts_upheavals(before: State, after: State, id: Str) -> Bool {
  was = before.lakes.row(id) else return true
  lake = after.lakes.row(id) else return true
  lake.upheavals > was.upheavals
    or (lake.upheavals == was.upheavals and not is_upheaval(was.setup, lake.setup))
}

// ## Every saved game is sound
// So what fair_play.stet proves of a sound game, such as who wins it, is true of each of them.

spec fn is_sound_at(db: State, id: Str) -> Bool {
  has_sound_hoards(db, id)
    and if db.lakes.row(id) is some(lake) and lake.game is some(game) {
      has_everyone_hidden(db, id, lake)
        and fair_play.is_sound(game, lake.setup.whole(), crystals_at(db, id, lake))
        and fair_play.honors_quenches(game, lake.setup.whole(), lake.setup.quenches)
    }
}

pub proof fn new_server_is_sound(id: Text) { claim is_sound_at(State {}, id) }

pub proof fn changes_keep_it_sound(before: State, after: State, id: Text) {
  require is_sound_at(before, id)

  // `State.rules` proves these of every change.
  require keeps_hoards(before, after) and moves_fairly(before, after, id)
  claim is_sound_at(after, id)

  if after.lakes.row(id) is some(lake)
      and lake.game is some(game)
      and before.lakes.row(id) is some(was) {
    if was.game is none {
      ready_players_are_set_up(after, id, lake)
      fair_play.starts_sound(
        game,
        lake.setup.whole(),
        lake.players.size,
        crystals_at(after, id, lake),
      )
    } else {
      same_crystals(before, after, id, was, lake)
      same_crystals(before, before, id, was, lake)
      if was.game is some(earlier) and game != earlier {
        hidden = crystals_at(before, id, lake)
        fair_play.turns_honor_quenches(
          earlier,
          game,
          hidden,
          lake.setup.whole(),
          lake.setup.quenches,
        )
      }
    }
  }
}

proof fn ready_players_are_set_up(db: State, id: Text, lake: Lake) {
  require db.lakes.row(id) == lake
    and has_sound_hoards(db, id)
    and has_everyone_hidden(db, id, lake)
  claim fair_play.is_set_up(lake.setup.whole(), lake.players.size, crystals_at(db, id, lake))

  prove every seat in 0..lake.players.size {
    crystals_of(db, id, lake, seat).first() is some(crystal)
      and crystal.seat == seat
      and crystals_at(db, id, lake).has(crystal)
  }
}

proof fn same_crystals(before: State, after: State, id: Text, was: Lake, lake: Lake) {
  require lake.players.map(player => player.id) == was.players.map(player => player.id)
  require every player_id: Text {
    identical(after.hoards.row((id, player_id)), before.hoards.row((id, player_id)))
  }

  claim crystals_at(after, id, lake) == crystals_at(before, id, was)
  claim has_everyone_hidden(after, id, lake) == has_everyone_hidden(before, id, was)
}
