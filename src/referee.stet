// The only code that sees everyone's crystals. Nothing here returns them.
import server/private_rows
import ../share/game { Crystal, crystals_each, Game, min_players, play_both, Seat, Turn }
import ../share/plate { Square }
import ./lake { is_salamander, Lake }
import ./salamanders
import ./soundness
import ./state { State }

// Plays a turn that's no foul, and saves the lake.
pub fn take_turn(edit db: State, id: Str, take lake: Lake, turn: Turn, now: Moment) {
  hidden = hidden_crystals(db, id, lake)
  if edit lake.game is some(game) { game.play(turn, hidden) }
  lake.turn_began = now
  db.lakes.put(id, lake)
}

// A salamander is shown only its own crystals.
pub fn take_salamanders_turn(edit db: State, id: Str, take lake: Lake, seat: Seat, now: Moment) {
  require is_salamander(lake.players[seat].id)

  game = lake.game else panic("a salamander only has a turn in a game")
  turn = salamanders.choose_turn(game, seat, hidden_by(db, id, lake.players[seat].id))
  take_turn(edit db, id, lake, turn, now)
}

// Whether a saved game is just what its cuts lead to, when they're played again from the start.
pub fn is_fair(db: State, id: Str, lake: Lake) -> Bool {
  saved = lake.game else return true
  (whole, hidden) = (lake.setup.whole(), hidden_crystals(db, id, lake))
  on_the_lake = hidden.count(crystal => whole.carries(crystal.square))
  if lake.players.size < min_players or on_the_lake != lake.players.size * crystals_each {
    return false
  }

  var game = Game(whole, lake.players.size, lake.setup.quenches)
  for turn in saved.all_turns() {
    if game.foul(turn) is not none { return false }
    game.play(turn, hidden)
  }

  game == saved
}

// Only secrecy.stet's proofs call this, to learn what `play_both` claims of two servers' crystals.
pub fn compare_turn(here: State, there: State, id: Str, lake: Lake, turn: Turn) {
  game = lake.game else return
  _ = play_both(game, turn, hidden_crystals(here, id, lake), hidden_crystals(there, id, lake))
}

fn hidden_by(db: State, id: Str, player_id: Str) -> List<Square> {
  claim result == soundness.hoard_of(db, id, player_id)

  stored = db.hoards.get((id, player_id)) else return []
  stored.read(private_rows.read_as(player_id)) else return []
}

fn hidden_crystals(db: State, id: Str, lake: Lake) -> List<Crystal> {
  claim result == soundness.crystals_at(db, id, lake)

  // Each seat gets the squares that its own player chose at this lake, and no others.
  claim every crystal: Crystal {
    result.has(crystal)
      == (lake.players.get(crystal.seat) is some(player)
        and soundness.hoard_of(db, id, player.id).has(crystal.square))
  }

  claim every seat in 0..lake.players.size {
    player_id = lake.players[seat].id
    if db.hoards.row((id, player_id))?.owner == player_id {
      result.count(crystal => crystal.seat == seat) == 3
    }
  }

  var hidden = List<Crystal>()
  for seat, player in lake.players {
    invariant hidden
      == range_list(0, seat).flat_map(earlier => soundness.crystals_of(db, id, lake, earlier))
    invariant every crystal: Crystal {
      hidden.has(crystal)
        == (crystal.seat < seat
          and soundness.hoard_of(db, id, lake.players[crystal.seat].id).has(crystal.square))
    }

    invariant every other in 0..lake.players.size {
      hidden.count(crystal => crystal.seat == other)
        == if other < seat { soundness.hoard_of(db, id, lake.players[other].id).size } else { 0 }
    }

    hidden += hidden_by(db, id, player.id).map(square => Crystal { seat, square })
  }

  hidden
}
