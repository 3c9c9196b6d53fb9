// Starting a game, and taking a turn in it. Add no other export here, as main.stet explains.
import calls
import server/backend { Tx }
import ../share/game { Foul, Game, min_players, Turn }
import ../share/plate { Cut, Plate }
import ../share/writing { isolated }
import ./access
import ./limits
import ./readiness
import ./referee
import ./soundness
import ./state { State }

export mutation start(edit db: State, edit tx: Tx, id: Text) {
  claim succeeds
    == ((old db).lakes.row(id) is some(was)
      and was.host_id == tx.user_id
      and was.game is none
      and was.players.size >= 2
      and every player in was.players { soundness.is_ready(old db, id, was, player.id) })

  claim if succeeds { db.lakes.row(id)?.game is not none }

  var lake = access.hosted_lake(db, tx.user_id, id)
  access.check_gathering(lake)
  if lake.players.size < min_players { fail calls.invalid("A game needs at least two players.") }
  if lake.players.first_where(player => readiness.of(db, id, lake, player.id) is not :ready)
      is some(slow) {
    undone = if readiness.of(db, id, lake, slow.id) is :asked_again(_) {
      "said that they're still ready since the lake changed"
    } else {
      "hidden their crystals yet"
    }

    limits.refuse_unrecorded(edit tx, "{isolated(slow.name)} hasn't {undone}.")
  }

  lake.game = Game(lake.setup.whole(), lake.players.size, lake.setup.quenches)
  lake.turn_began = tx.now
  db.lakes.put(id, lake)
}

// `cuts_seen` is how many cuts the player's screen showed. A player often has two turns in a row,
// and a second device mustn't spend the later one on a cut that was meant for the earlier.
// allow(mass-assignment): the player chooses all of a move, and its plates are checked.
export mutation cut(
  edit db: State,
  edit tx: Tx,
  id: Text,
  cuts_seen: Int,
  chosen: Cut,
  quench: Plate? = none,
) {
  // A fair move is accepted, and it's saved just as the player chose it.
  claim if (old db).lakes.row(id) is some(was)
      and was.game is some(earlier)
      and was.seat_of(tx.user_id) is some(seat) {
    made = Turn { seat, cut: chosen, is_missed: false, quench }
    succeeds == (earlier.foul(made) is none and cuts_seen == earlier.all_turns().size)
      and if succeeds {
        db.lakes.row(id)?.game?.all_turns() == earlier.all_turns() + [made]
      }
  } else {
    fails
  }

  lake = access.linked_lake(db, id)
  turn = Turn { seat: access.own_seat(lake, tx.user_id), cut: chosen, quench }
  game = lake.game else fail calls.invalid("The game hasn't started yet.")
  check_turn(game, turn, cuts_seen)
  referee.take_turn(edit db, id, lake, turn, tx.now)
}

fn check_turn(game: Game, turn: Turn, cuts_seen: Int) {
  turns = game.all_turns()
  if turns.get(cuts_seen) is some(meant) and meant.seat == turn.seat and meant.is_missed {
    fail calls.invalid("Your time ran out, so the lake cut for you.")
  }

  if game.foul(turn) is some(foul) { fail calls.invalid(explanation(foul)) }
  if cuts_seen != turns.size {
    fail calls.invalid("The lake has changed since you chose that cut. Take another look.")
  }
}

table explanation(foul: Foul) -> Str {
  :game_over         => "The game is over."
  :out_of_turn       => "It isn't your turn."
  :no_such_plate     => "That plate isn't on the lake any more."
  :cuts_glass        => "That plate is quenched, so it can't be cut."
  :no_quench_left    => "You have no quench left at this lake."
  :quench_not_afloat => "You can only quench a plate that's afloat after your cut."
  :quenched_already  => "That plate is quenched already."
  :quench_too_small  => "A single square can't be quenched."
  :quench_too_big    => "You can't quench more than a quarter of the lake."
}
