// The proofs that no call gives a hidden crystal away. Each makes one call on two servers that
// differ only in where other players' crystals are, and compares all that comes of it. Nothing
// calls these. Add each new export of the game's to them.
import server/backend { User }
import server/private_rows { Private }
import ../share/game { Hoard }
import ./account
import ./home
import ./lakes
import ./state { State }
import ./talk

// All that the viewer may know is the same on both, including who has hidden their crystals.
spec fn look_alike(here: State, there: State, viewer_id: Str) -> Bool {
  identical(here, State { ..there, hoards: here.hoards }) and every key: (Text, Text) {
    (here.hoards.row(key) is none) == (there.hoards.row(key) is none)
      and (key.1 != viewer_id or identical(here.hoards.row(key), there.hoards.row(key)))
  }
}

// Moving a rival's crystals does give two such servers, so the proofs below aren't empty.
pub fn moving_is_unseen(
  edit db: State,
  viewer_id: Text,
  rival: (Text, Text),
  moved: Private<Hoard>,
) -> ProofOnly<Bool> {
  claim result

  if rival.1 == viewer_id or not db.hoards.has(rival) { return proof_only(true) }
  spec before = db
  db.hoards.put(rival, moved)
  proof_only(look_alike(before, db, viewer_id))
}

type Answer<T, E> = given(T) | refused(E)

fn answer<T, E>(call: fn() -> T fails E) -> Answer<T, E> {
  :given(call() catch refusal { return :refused(refusal) })
}

// ## Queries

pub fn queries_agree(
  here: State,
  there: State,
  user: User,
  id: Text,
  limit: Size,
) -> ProofOnly<Bool> fails nothing {
  claim result

  shown = (answer(() => lakes.show(user, here, id)), answer(() => lakes.show(user, there, id)))
  listed = (
    answer(() => home.overview(user, here, limit)),
    answer(() => home.overview(user, there, limit)),
  )
  said = (answer(() => talk.remarks(user, here, id)), answer(() => talk.remarks(user, there, id)))
  named = (answer(() => account.my_name(user, here)), answer(() => account.my_name(user, there)))
  prove if look_alike(here, there, user.id) { identical(shown.0, shown.1) }
  prove if look_alike(here, there, user.id) { identical(said.0, said.1) }
  prove if look_alike(here, there, user.id) { identical(listed.0, listed.1) }
  proof_only(
    if look_alike(here, there, user.id) {
      identical(shown.0, shown.1)
        and identical(listed.0, listed.1)
        and identical(said.0, said.1)
        and identical(named.0, named.1)
    }
  )
}
