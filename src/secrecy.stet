// The proofs that no call gives a hidden crystal away. Each makes one call on two servers that
// differ only in where other players' crystals are, and compares all that comes of it. Nothing
// calls these. Add each new export of the game's to them.
import calls { Edit }
import server/backend { Tx, User }
import server/private_rows { Private }
import ../share/fair_play
import ../share/game { differ_only_on, Hoard, is_flat, Turn }
import ../share/plate { Cut, Plate, Square }
import ../share/setup { Settings, Setup }
import ./account
import ./crystals
import ./home
import ./lake { is_salamander, Lake }
import ./lake_settings
import ./lakes
import ./lobby
import ./referee
import ./rematch
import ./salamanders
import ./soundness { crystals_at, hoard_of }
import ./state { RemarkText, State }
import ./talk
import ./turn_clock
import ./turns

// All that the viewer may know is the same on both, including who has hidden their crystals.
spec fn look_alike(here: State, there: State, viewer_id: Str) -> Bool {
  identical(here, State { ..there, hoards: here.hoards }) and every key: (Text, Text) {
    (here.hoards.row(key) is none) == (there.hoards.row(key) is none)
      and (key.1 != viewer_id or identical(here.hoards.row(key), there.hoards.row(key)))
  }
}

// Moving a rival's crystals does give two such servers, so the proofs below aren't empty.
pub fn moving_is_unseen(
  edit db: State,
  viewer_id: Text,
  rival: (Text, Text),
  moved: Private<Hoard>,
) -> ProofOnly<Bool> {
  claim result

  if rival.1 == viewer_id or not db.hoards.has(rival) { return proof_only(true) }
  spec before = db
  db.hoards.put(rival, moved)
  proof_only(look_alike(before, db, viewer_id))
}

type Answer<T, E> = given(T) | refused(E)

fn answer<T, E>(call: fn() -> T fails E) -> Answer<T, E> {
  :given(call() catch refusal { return :refused(refusal) })
}

// ## Queries

pub fn queries_agree(
  here: State,
  there: State,
  user: User,
  id: Text,
  limit: Size,
) -> ProofOnly<Bool> fails nothing {
  claim result

  shown = (answer(() => lakes.show(user, here, id)), answer(() => lakes.show(user, there, id)))
  listed = (
    answer(() => home.overview(user, here, limit)),
    answer(() => home.overview(user, there, limit)),
  )
  said = (answer(() => talk.remarks(user, here, id)), answer(() => talk.remarks(user, there, id)))
  named = (answer(() => account.my_name(user, here)), answer(() => account.my_name(user, there)))
  prove if look_alike(here, there, user.id) { identical(shown.0, shown.1) }
  prove if look_alike(here, there, user.id) { identical(said.0, said.1) }
  prove if look_alike(here, there, user.id) { identical(listed.0, listed.1) }
  proof_only(
    if look_alike(here, there, user.id) {
      identical(shown.0, shown.1)
        and identical(listed.0, listed.1)
        and identical(said.0, said.1)
        and identical(named.0, named.1)
    }
  )
}

// ## Mutations other than a cut

// Two servers, each about to make the same change. They may draw different random numbers for it.
pub type Twins {
  here: State,
  there: State,
  tx: Tx,
  same_tx: Tx,
  seeds: (u64, u64),
  viewer_id: Text,
}

spec fn Twins.are_alike(self) -> Bool {
  look_alike(@here, @there, @viewer_id)
    and identical(@tx, @same_tx)
    and not is_salamander(@viewer_id)
}

// Whoever makes the call gets the same answer or refusal from both, and they still look alike.
fn Twins.agree_on<T, E>(
  edit self,
  call: fn(edit State, edit Tx, u64) -> T fails E,
) -> ProofOnly<Bool> fails nothing {
  spec were_alike = @are_alike()
  first = answer(() => call(edit @here, edit @tx, @seeds.0))
  second = answer(() => call(edit @there, edit @same_tx, @seeds.1))
  proof_only(if were_alike { identical(first, second) and @are_alike() })
}

pub fn opening(edit twins: Twins, setup: Setup) -> ProofOnly<Bool> {
  claim result

  twins.agree_on((db, tx, _) => lobby.open(edit db, edit tx, setup))
}

pub fn joining(edit twins: Twins, id: Text) -> ProofOnly<Bool> {
  claim result

  twins.agree_on((db, tx, _) => lobby.join(edit db, edit tx, id))
}

pub fn leaving(edit twins: Twins, id: Text) -> ProofOnly<Bool> {
  claim result

  twins.agree_on((db, tx, _) => lobby.leave(edit db, edit tx, id))
}

pub fn removing(edit twins: Twins, id: Text, player_id: Text) -> ProofOnly<Bool> {
  claim result

  twins.agree_on((db, tx, _) => lobby.remove_player(edit db, edit tx, id, player_id))
}

pub fn letting_back_in(edit twins: Twins, id: Text, player_id: Text) -> ProofOnly<Bool> {
  claim result

  twins.agree_on((db, tx, _) => lobby.let_back_in(edit db, edit tx, id, player_id))
}

pub fn closing(edit twins: Twins, id: Text) -> ProofOnly<Bool> {
  claim result

  twins.agree_on((db, tx, _) => lobby.close(edit db, edit tx, id))
}

pub fn hiding(edit twins: Twins, id: Text, squares: Hoard, seen: Size) -> ProofOnly<Bool> {
  claim result

  twins.agree_on((db, tx, _) => crystals.hide(edit db, edit tx, id, squares, seen))
}

pub fn adding_salamander(edit twins: Twins, user: User, id: Text) -> ProofOnly<Bool> {
  claim result

  twins.agree_on((db, tx, seed) => salamanders.Arrival { id, seed }.save(user, edit db, edit tx))
}

pub fn starting(edit twins: Twins, id: Text) -> ProofOnly<Bool> {
  claim result

  twins.agree_on((db, tx, _) => turns.start(edit db, edit tx, id))
}

pub fn stepping_away(edit twins: Twins, id: Text, is_away: Bool) -> ProofOnly<Bool> {
  claim result

  twins.agree_on((db, tx, _) => turn_clock.set_away(edit db, edit tx, id, is_away))
}

pub fn talking(edit twins: Twins, id: Text, text: RemarkText) -> ProofOnly<Bool> {
  claim result

  twins.agree_on((db, tx, _) => talk.say(edit db, edit tx, id, text))
}

pub fn playing_again(edit twins: Twins, user: User, id: Text) -> ProofOnly<Bool> {
  claim result

  twins.agree_on((db, tx, seed) => rematch.Request { id, seed }.save(user, edit db, edit tx))
}

// Which squares a rival chooses leaves no trace outside their hoard, even if they're the same as
// before. So nobody can tell whether they kept their crystals or moved them.
pub fn hiding_elsewhere(
  edit twins: Twins,
  id: Text,
  choices: (Hoard, Hoard),
  seen: Size,
) -> ProofOnly<Bool> fails nothing {
  claim result

  spec were_alike = twins.are_alike() and twins.tx.user_id != twins.viewer_id
  first = answer(() => crystals.hide(edit twins.here, edit twins.tx, id, choices.0, seen))
  second = answer(() => crystals.hide(edit twins.there, edit twins.same_tx, id, choices.1, seen))
  proof_only(if were_alike and first is :given(_) and second is :given(_) { twins.are_alike() })
}

// A host may be refused because of where their own crystals are, but of nobody else's. Anyone else
// sees only the changes that are accepted, and those leave no trace of the host's crystals either.
pub fn changing_settings(
  edit twins: Twins,
  host: User,
  id: Text,
  edited: Edit<Settings>,
) -> ProofOnly<Bool> fails nothing {
  claim result

  spec were_alike = twins.are_alike()
  spec has_same_hoard = hoard_of(twins.here, id, host.id) == hoard_of(twins.there, id, host.id)
  request = lake_settings.Request { id, edited, seed: twins.seeds.0 }
  same_request = lake_settings.Request { id, edited, seed: twins.seeds.1 }
  first = answer(() => request.save(host, edit twins.here, edit twins.tx))
  second = answer(() => same_request.save(host, edit twins.there, edit twins.same_tx))
  are_accepted = first is :given(_) and second is :given(_)
  proof_only(
    if were_alike and (host.id == twins.viewer_id or has_same_hoard or are_accepted) {
      identical(first, second) and twins.are_alike()
    }
  )
}

// ## Cuts

// Each crystal that's in different places on the two is still afloat in both of those places.
spec fn Twins.sank_nothing_moved(self, id: Str, was: Lake) -> Bool {
  earlier = was.game else return true
  lake = @here.lakes.row(id) else return true
  game = lake.game else return true
  is_flat(earlier.crust)
    and differ_only_on(game.crust, crystals_at(@here, id, lake), crystals_at(@there, id, lake))
}

// A move's answer or refusal never differs, and nothing else does until such a crystal sinks.
pub fn cutting(
  edit twins: Twins,
  id: Text,
  cuts_seen: Int,
  chosen: Cut,
  quench: Plate?,
) -> ProofOnly<Bool> fails nothing {
  claim result

  before = copy twins
  spec were_alike = twins.are_alike()
  first = answer(() => turns.cut(edit twins.here, edit twins.tx, id, cuts_seen, chosen, quench))
  second =
    answer(() => turns.cut(edit twins.there, edit twins.same_tx, id, cuts_seen, chosen, quench))
  found = before.here.lakes.get(id)
  if first is :given(_) and found is some(lake) and lake.seat_of(before.tx.user_id) is some(seat) {
    expected = before.after_turn(id, lake, Turn { seat, cut: chosen, quench })
    prove if were_alike { identical(expected, twins) }
  }

  proof_only(
    if were_alike {
      identical(first, second)
        and (twins.are_alike() or (found is some(was) and not twins.sank_nothing_moved(id, was)))
    }
  )
}

// The same goes for the clock's cuts. A salamander's hints at its own crystals, as anyone's does,
// so if it's a salamander's turn, those have to be `own` on both servers. The move itself is the
// same even if it sinks a crystal that was moved, so it can't have been aimed at one.
pub fn clock_cutting(edit twins: Twins, id: Text, own: List<Square>) -> ProofOnly<Bool>
    fails nothing {
  claim result

  before = copy twins
  turn_clock.cut_when_due(edit twins.here, edit twins.tx, id)
  turn_clock.cut_when_due(edit twins.there, edit twins.same_tx, id)
  found = before.here.lakes.get(id)
  if found is some(lake)
      and lake.is_due(before.tx.now)
      and lake.game is some(game)
      and game.cutter() is some(seat)
      and twins.here.lakes.get(id) is some(saved) {
    cutter_id = lake.players[seat].id
    is_missed = not is_salamander(cutter_id)
    spec were_alike = before.are_alike() and (is_missed or before.have_hoard(id, cutter_id, own))
    turn = if is_missed {
      Turn { seat, cut: turn_clock.even_cut(game.crust), is_missed, quench: none }
    } else {
      salamanders.choose_turn(game, seat, own)
    }

    marked = Lake { ..copy lake, players: saved.players }
    expected = before.after_turn(id, marked, turn)
    prove if were_alike and is_missed { identical(expected, twins) }
    prove if were_alike and not is_missed { identical(expected, twins) }
    return proof_only(
      if were_alike {
        twins.both_played(id, marked, turn)
          and if twins.sank_nothing_moved(id, lake) { twins.are_alike() }
      }
    )
  }

  proof_only(if before.are_alike() { twins.are_alike() })
}

spec fn Twins.both_played(self, id: Str, was: Lake, turn: Turn) -> Bool {
  opaque
  earlier = was.game else return true
  @here.lakes.row(id)?.game is some(game)
    and fair_play.records_turn(earlier, turn, game)
    and @there.lakes.row(id)?.game is some(other)
    and fair_play.records_turn(earlier, turn, other)
}

spec fn Twins.have_hoard(self, id: Str, player_id: Str, squares: [Square]) -> Bool {
  hoard_of(@here, id, player_id) == squares and hoard_of(@there, id, player_id) == squares
}

// A lemma for those two, which both come down to this.
fn Twins.after_turn(take self, id: Str, lake: Lake, turn: Turn) -> Twins {
  claim if (old self).are_alike() and result.sank_nothing_moved(id, lake) { result.are_alike() }
  claim result.both_played(id, lake, turn)

  spec hidden = crystals_at(@here, id, lake)
  spec moved = crystals_at(@there, id, lake)
  referee.compare_turn(@here, @there, id, lake, turn)
  referee.take_turn(edit @here, id, copy lake, turn, @tx.now)
  referee.take_turn(edit @there, id, copy lake, turn, @same_tx.now)
  prove @here.lakes.row(id) is some(saved)
    and crystals_at(@here, id, saved) == hidden
    and crystals_at(@there, id, saved) == moved
  prove if @sank_nothing_moved(id, lake) {
    identical(@here.lakes.row(id)?.game, @there.lakes.row(id)?.game)
  }

  self
}
