// Salamanders are the computer's players. One knows just what a person in its seat would.
import calls
import random
import server/backend { After, Tx, User }
import server/private_rows { Private }
import ../share/crust { Crust }
import ../share/game { crystals_each, Hoard }
import ../share/plate { Cut, Plate, Square }
import ./access
import ./lake { is_salamander, Lake, Player, salamander_names }
import ./lobby
import ./soundness
import ./state { State }

export mutation add(_user: User, id: Text) -> After<Arrival, ()> {
  After(Arrival { id, seed: new_seed() })
}

pub data Arrival { id: Text, seed: u64 }

pub Arrival is backend.Change {
  fn save(self, _user: User, edit db: State, edit tx: Tx) {
    seat(edit db, tx.user_id, @id, 1, @seed)
  }
}

// A transaction can't draw a random number, so that's done before it.
pub fn new_seed() -> u64 { Random.bytes(8).load_le64(0) }

// Seats some salamanders at the user's lake, and hides their crystals.
pub fn seat(edit db: State, user_id: Str, id: Str, count: Int, seed: u64) {
  var lake = access.hosted_lake(db, user_id, id)
  names = take_seats(edit lake, count)
  hide_at_random(edit db, id, names, lake.setup.whole(), seed)
  db.lakes.put(id, lake)
}

// Returns the newcomers' names.
fn take_seats(edit lake: Lake, count: Int) -> List<Text> {
  claim if succeeds {
    identical(lake, Lake { ..old lake, players: lake.players })
      and lake.players == old lake.players + result.map(name => Player { id: name, name })
      and (result.is_empty() or lake.game is none)
      and every name in result { is_salamander(name) and lake.has_player(name) }
  }

  var names = List<Text>()
  for _ in 0..count {
    name = salamander_names.first_where(it => not lake.has_player(it))
      else fail calls.invalid("Every seat at this lake is taken.")
    lobby.add_player(edit lake, Player { id: name, name })
    names.push(name)
  }

  names
}

fn hide_at_random(edit db: State, id: Str, names: [Text], whole: Plate, seed: u64) {
  claim every key: (Text, Text) {
    if key.0 == id and names.has(key.1) {
      db.hoards.row(key) is some(stored) and soundness.lies_on(whole, stored, key.1)
    } else {
      identical(db.hoards.row(key), (old db).hoards.row(key))
    }
  }

  var rng = random.new(seed)
  for name in names {
    hoard = Private(name, Hoard(rng.sample(whole.squares(), crystals_each)))
    prove soundness.lies_on(whole, hoard, name)
    db.hoards.put((id, name), hoard)
  }
}

// It first keeps its crystals off the plate that would sink, and then leaves that plate as big as
// it can, to catch more of everyone else's. After that, it prefers its own plates small.
pub fn choose_cut(crust: Crust, own: [Square]) -> Cut {
  best = crust.cuts().min_by(cut => {
    after = crust.after(cut)
    doomed = after.biggest() else never
    lost = own.count(square => doomed.carries(square))
    risk = after.plates.sum(plate => plate.area() * own.count(square => plate.carries(square)))
    (lost, -doomed.area(), risk)
  })

  best else panic("nobody has a turn unless there's something to cut")
}
