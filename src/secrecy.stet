// The proofs that no call gives a hidden crystal away. Each makes one call on two servers that
// differ only in where other players' crystals are, and compares all that comes of it. Nothing
// calls these. Add each new export of the game's to them.
import server/backend { Tx, User }
import server/private_rows { Private }
import ../share/game { Hoard }
import ../share/setup { Setup }
import ./account
import ./crystals
import ./home
import ./lake { is_salamander }
import ./lakes
import ./lobby
import ./rematch
import ./salamanders
import ./state { RemarkText, State }
import ./talk
import ./turn_clock
import ./turns

// All that the viewer may know is the same on both, including who has hidden their crystals.
spec fn look_alike(here: State, there: State, viewer_id: Str) -> Bool {
  identical(here, State { ..there, hoards: here.hoards }) and every key: (Text, Text) {
    (here.hoards.row(key) is none) == (there.hoards.row(key) is none)
      and (key.1 != viewer_id or identical(here.hoards.row(key), there.hoards.row(key)))
  }
}

// Moving a rival's crystals does give two such servers, so the proofs below aren't empty.
pub fn moving_is_unseen(
  edit db: State,
  viewer_id: Text,
  rival: (Text, Text),
  moved: Private<Hoard>,
) -> ProofOnly<Bool> {
  claim result

  if rival.1 == viewer_id or not db.hoards.has(rival) { return proof_only(true) }
  spec before = db
  db.hoards.put(rival, moved)
  proof_only(look_alike(before, db, viewer_id))
}

type Answer<T, E> = given(T) | refused(E)

fn answer<T, E>(call: fn() -> T fails E) -> Answer<T, E> {
  :given(call() catch refusal { return :refused(refusal) })
}

// ## Queries

pub fn queries_agree(
  here: State,
  there: State,
  user: User,
  id: Text,
  limit: Size,
) -> ProofOnly<Bool> fails nothing {
  claim result

  shown = (answer(() => lakes.show(user, here, id)), answer(() => lakes.show(user, there, id)))
  listed = (
    answer(() => home.overview(user, here, limit)),
    answer(() => home.overview(user, there, limit)),
  )
  said = (answer(() => talk.remarks(user, here, id)), answer(() => talk.remarks(user, there, id)))
  named = (answer(() => account.my_name(user, here)), answer(() => account.my_name(user, there)))
  prove if look_alike(here, there, user.id) { identical(shown.0, shown.1) }
  prove if look_alike(here, there, user.id) { identical(said.0, said.1) }
  prove if look_alike(here, there, user.id) { identical(listed.0, listed.1) }
  proof_only(
    if look_alike(here, there, user.id) {
      identical(shown.0, shown.1)
        and identical(listed.0, listed.1)
        and identical(said.0, said.1)
        and identical(named.0, named.1)
    }
  )
}

// ## Mutations other than a cut

// Two servers, each about to make the same change. They may draw different random numbers for it.
pub type Twins {
  here: State,
  there: State,
  tx: Tx,
  same_tx: Tx,
  seeds: (u64, u64),
  viewer_id: Text,
}

spec fn Twins.are_alike(self) -> Bool {
  look_alike(@here, @there, @viewer_id)
    and identical(@tx, @same_tx)
    and not is_salamander(@viewer_id)
}

// Whoever makes the call gets the same answer or refusal from both, and they still look alike.
fn Twins.agree_on<T, E>(
  edit self,
  call: fn(edit State, edit Tx, u64) -> T fails E,
) -> ProofOnly<Bool> fails nothing {
  spec were_alike = @are_alike()
  first = answer(() => call(edit @here, edit @tx, @seeds.0))
  second = answer(() => call(edit @there, edit @same_tx, @seeds.1))
  proof_only(if were_alike { identical(first, second) and @are_alike() })
}

pub fn opening(edit twins: Twins, setup: Setup) -> ProofOnly<Bool> {
  claim result

  twins.agree_on((db, tx, _) => lobby.open(edit db, edit tx, setup))
}

pub fn joining(edit twins: Twins, id: Text) -> ProofOnly<Bool> {
  claim result

  twins.agree_on((db, tx, _) => lobby.join(edit db, edit tx, id))
}

pub fn leaving(edit twins: Twins, id: Text) -> ProofOnly<Bool> {
  claim result

  twins.agree_on((db, tx, _) => lobby.leave(edit db, edit tx, id))
}

pub fn removing(edit twins: Twins, id: Text, player_id: Text) -> ProofOnly<Bool> {
  claim result

  twins.agree_on((db, tx, _) => lobby.remove_player(edit db, edit tx, id, player_id))
}

pub fn closing(edit twins: Twins, id: Text) -> ProofOnly<Bool> {
  claim result

  twins.agree_on((db, tx, _) => lobby.close(edit db, edit tx, id))
}

pub fn hiding(edit twins: Twins, id: Text, squares: Hoard) -> ProofOnly<Bool> {
  claim result

  twins.agree_on((db, tx, _) => crystals.hide(edit db, edit tx, id, squares))
}

pub fn adding_salamander(edit twins: Twins, user: User, id: Text) -> ProofOnly<Bool> {
  claim result

  twins.agree_on((db, tx, seed) => salamanders.Arrival { id, seed }.save(user, edit db, edit tx))
}

pub fn starting(edit twins: Twins, id: Text) -> ProofOnly<Bool> {
  claim result

  twins.agree_on((db, tx, _) => turns.start(edit db, edit tx, id))
}

pub fn stepping_away(edit twins: Twins, id: Text, is_away: Bool) -> ProofOnly<Bool> {
  claim result

  twins.agree_on((db, tx, _) => turn_clock.set_away(edit db, edit tx, id, is_away))
}

pub fn talking(edit twins: Twins, id: Text, text: RemarkText) -> ProofOnly<Bool> {
  claim result

  twins.agree_on((db, tx, _) => talk.say(edit db, edit tx, id, text))
}

pub fn playing_again(edit twins: Twins, user: User, id: Text) -> ProofOnly<Bool> {
  claim result

  twins.agree_on((db, tx, seed) => rematch.Request { id, seed }.save(user, edit db, edit tx))
}

// Which squares a rival chooses leaves no trace outside their hoard.
pub fn hiding_elsewhere(edit twins: Twins, id: Text, choices: (Hoard, Hoard)) -> ProofOnly<Bool>
    fails nothing {
  claim result

  spec were_alike = twins.are_alike() and twins.tx.user_id != twins.viewer_id
  first = answer(() => crystals.hide(edit twins.here, edit twins.tx, id, choices.0))
  second = answer(() => crystals.hide(edit twins.there, edit twins.same_tx, id, choices.1))
  proof_only(if were_alike and first is :given(_) and second is :given(_) { twins.are_alike() })
}
