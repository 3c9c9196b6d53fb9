// Keeps a game moving when a player doesn't cut. Their crystals stay in play, and the lake cuts for
// them.
import calls
import server/backend { Now, Tx, User }
import server/jobs
import ../share/crust { Crust }
import ../share/game { Seat, Turn }
import ../share/plate { Cut }
import ./access
import ./lake { is_salamander }
import ./referee
import ./state { database, State }

// The page counts down by this, since a device's own clock may be wrong.
export query time(_user: User, now: Now) -> Moment { now }

// Coming back doesn't restart the turn's clock, so nobody can stall a game this way.
export mutation set_away(edit db: State, edit tx: Tx, id: Text, is_away: Bool) {
  var lake = access.linked_lake(db, id)
  seat = access.own_seat(lake, tx.user_id)
  if lake.cutter() is none { fail calls.invalid("There's no game going on at this lake.") }
  if lake.players[seat].is_away and not is_away {
    lake.players[seat].cuts_at_return = lake.game?.all_turns().size else never
  }

  lake.players[seat].is_away = is_away
  db.lakes.put(id, lake)
}

// Runs until the server stops.
pub fn keep_time() {
  jobs.when_due(database, db => db.lakes.times(it => it.deadline), cut_when_due)
}

// This runs when a lake's deadline comes.
pub fn cut_when_due(edit db: State, edit tx: Tx, id: Str) {
  var lake = db.lakes.get(id) else return
  if not lake.is_due(tx.now) { return }

  game = copy lake.game else never
  seat = game.cutter() else never
  if is_salamander(lake.players[seat].id) {
    return referee.take_salamanders_turn(edit db, id, lake, seat, tx.now)
  }

  since_return = game.all_turns()[lake.players[seat].cuts_at_return..]
  if missed_last_turn(since_return, seat) { lake.players[seat].is_away = true }
  turn = Turn { seat, cut: even_cut(game.crust), is_missed: true }
  referee.take_turn(edit db, id, lake, turn, tx.now)
}

fn missed_last_turn(turns: [Turn], seat: Seat) -> Bool {
  turns.last_where(turn => turn.seat == seat)?.is_missed == true
}

// Halves the biggest plate that can be cut, as evenly as it can. This knows of no crystals, so it
// hints at none.
pub fn even_cut(crust: Crust) -> Cut {
  cuts = Crust { plates: crust.cuttable() }.biggest()?.cuts() else []
  best = cuts.min_by(cut => {
    (first, second) = cut.pieces()
    max(first.area(), second.area())
  })

  best else panic("nobody has a turn unless there's something to cut")
}
