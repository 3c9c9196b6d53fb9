// Salamanders are the computer's players. One knows just what a person in its seat would.
import calls
import random
import server/backend { After, Tx, User }
import server/private_rows { Private }
import ../share/crust { Crust }
import ../share/game { crystals_each, Game, Hoard, Seat, Turn }
import ../share/plate { Cut, Plate, Square }
import ./access
import ./lake { is_salamander, Lake, Player, salamander_names }
import ./lobby
import ./soundness
import ./state { State }

export mutation add(_user: User, id: Text) -> After<Arrival, ()> {
  After(Arrival { id, seed: new_seed() })
}

pub data Arrival { id: Text, seed: u64 }

pub Arrival is backend.Change {
  fn save(self, _user: User, edit db: State, edit tx: Tx) {
    seat(edit db, tx.user_id, @id, 1, @seed)
  }
}

// A transaction can't draw a random number, so that's done before it.
pub fn new_seed() -> u64 { Random.bytes(8).load_le64(0) }

// Seats some salamanders at the user's lake, and hides their crystals.
pub fn seat(edit db: State, user_id: Str, id: Str, count: Int, seed: u64) {
  var lake = access.hosted_lake(db, user_id, id)
  names = take_seats(edit lake, count)
  hide_at_random(edit db, id, names, lake.setup.whole(), seed)
  db.lakes.put(id, lake)
}

// For a lake that has grown, where their crystals would be known to be in the old part.
pub fn hide_afresh(edit db: State, id: Str, lake: Lake, seed: u64) {
  names = salamander_names.filter(name => lake.has_player(name))
  hide_at_random(edit db, id, names, lake.setup.whole(), seed)
}

// Returns the newcomers' names.
fn take_seats(edit lake: Lake, count: Int) -> List<Text> {
  claim if succeeds {
    identical(lake, Lake { ..old lake, players: lake.players })
      and lake.players == old lake.players + result.map(name => Player { id: name, name })
      and (result.is_empty() or lake.game is none)
      and every name in result { is_salamander(name) and lake.has_player(name) }
  }

  claim if (old lake.players).all_distinct(player => player.id) {
    lake.players.all_distinct(player => player.id)
  }

  var names = List<Text>()
  for _ in 0..count {
    name = salamander_names.first_where(it => not lake.has_player(it))
      else fail calls.invalid("Every seat at this lake is taken.")
    lobby.add_player(edit lake, Player { id: name, name })
    names.push(name)
  }

  names
}

fn hide_at_random(edit db: State, id: Str, names: [Text], whole: Plate, seed: u64) {
  claim every key: (Text, Text) {
    if key.0 == id and names.has(key.1) {
      db.hoards.row(key) is some(stored) and soundness.lies_on(whole, stored, key.1)
    } else {
      identical(db.hoards.row(key), (old db).hoards.row(key))
    }
  }

  var rng = random.new(seed)
  for name in names {
    hoard = Private(name, Hoard(rng.sample(whole.squares(), crystals_each)))
    prove soundness.lies_on(whole, hoard, name)
    db.hoards.put((id, name), hoard)
  }
}

// `own` is where its crystals are. The game has only what a watcher sees.
pub fn choose_turn(game: Game, seat: Seat, own: [Square]) -> Turn {
  // It makes no move that a person would be refused.
  claim if game.cutter() == seat { game.foul(result) is none }

  cut = choose_cut(game.crust, own)
  Turn { seat, cut, quench: choose_quench(game, seat, cut, own) }
}

// It first keeps its crystals off the plate that would sink, and then leaves that plate as big as
// it can, to catch more of everyone else's. After that, it prefers its own plates small.
fn choose_cut(crust: Crust, own: [Square]) -> Cut {
  best = crust.cuts().min_by(cut => {
    after = crust.after(cut)
    doomed = after.biggest() else never
    lost = own.count(square => doomed.carries(square))
    risk = after.plates.sum(plate => plate.area() * own.count(square => plate.carries(square)))
    (lost, -doomed.area(), risk)
  })

  best else panic("nobody has a turn unless there's something to cut")
}

// It takes a big plate that looks guarded, unless that would put its last free crystals in glass.
fn choose_quench(game: Game, seat: Seat, cut: Cut, own: [Square]) -> Plate? {
  free = own.filter(square => {
    game.crust.carries(square) and not game.crust.quenched.any(glass => glass.carries(square))
  })

  targets = game.quenchable(seat, cut).filter(plate => {
    traps_itself = not free.is_empty() and free.all(square => plate.carries(square))
    suspicion(game, seat, plate) > 0 and not traps_itself
  })

  targets.max_by(plate => suspicion(game, seat, plate) * plate.area())
}

// A rival who cuts a small piece off a plate seems to be guarding it, and the more so the less even
// their cut is. The clock's cuts hint at nothing.
fn suspicion(game: Game, seat: Seat, plate: Plate) -> Int {
  corner = Square { column: plate.left, row: plate.top }
  clues = game.all_turns().filter(turn => {
    turn.seat != seat and game.order.has(turn.seat) and not turn.is_missed
  })

  clues.sum(turn => {
    (first, second) = turn.cut.pieces()
    (small, big) = if first.area() < second.area() { (first, second) } else { (second, first) }
    if small.carries(corner) { (big.area() - small.area()) / small.area() } else { 0 }
  })
}
