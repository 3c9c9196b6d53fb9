// Salamanders are the computer's players. One knows just what a person in its seat would.
import calls
import random
import server/backend { After, Tx, User }
import server/private_rows { Private }
import ../share/crust { Crust }
import ../share/game { crystals_each, Hoard }
import ../share/plate { Cut, Square }
import ./access
import ./lake { Player, salamander_names }
import ./lobby
import ./soundness
import ./state { State }

export mutation add(_user: User, id: Text) -> After<Arrival, ()> {
  After(Arrival { id, seed: new_seed() })
}

data Arrival { id: Text, seed: u64 }

Arrival is backend.Change {
  fn save(self, _user: User, edit db: State, edit tx: Tx) {
    seat(edit db, tx.user_id, @id, 1, @seed)
  }
}

// A transaction can't draw a random number, so that's done before it.
pub fn new_seed() -> u64 { Random.bytes(8).load_le64(0) }

// Seats some salamanders at the user's lake, and hides their crystals.
pub fn seat(edit db: State, user_id: Str, id: Str, count: Int, seed: u64) {
  claim soundness.keeps_hoards(old db, db)
  claim db.lakes.differs_only_at(old db.lakes, id)

  var rng = random.new(seed)
  for _ in 0..count {
    invariant soundness.keeps_hoards(old db, db)

    var lake = access.hosted_lake(db, user_id, id)
    name = salamander_names.first_where(it => not lake.has_player(it))
      else fail calls.invalid("Every seat at this lake is taken.")
    lobby.add_player(edit lake, Player { id: name, name })

    hoard = Hoard(rng.sample(lake.setup.whole().squares(), crystals_each))
    prove every square in hoard { lake.setup.whole().carries(square) }
    spec before = db
    spec squares = hoard
    db.hoards.put((id, name), Private(name, hoard))
    db.lakes.put(id, lake)
    prove soundness.hoard_of(db, id, name) == squares
    prove if soundness.has_sound_hoards(before, id) { soundness.has_sound_hoards(db, id) }
    prove soundness.keeps_hoards(before, db)
  }
}

// It first keeps its crystals off the plate that would sink, and then leaves that plate as big as
// it can, to catch more of everyone else's. After that, it prefers its own plates small.
pub fn choose_cut(crust: Crust, own: [Square]) -> Cut {
  best = crust.cuts().min_by(cut => {
    after = crust.after(cut)
    doomed = after.biggest() else never
    lost = own.count(square => doomed.carries(square))
    risk = after.plates.sum(plate => plate.area() * own.count(square => plate.carries(square)))
    (lost, -doomed.area(), risk)
  })

  best else panic("nobody has a turn unless there's something to cut")
}
