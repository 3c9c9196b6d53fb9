// What the scenes share.
import calls { Edit, ExportCall }
import tasks
import test_tabs { BrowserTab, css }
import server/scenarios { Reply, TestClient, wait }
import ../share/game { Game }
import ../share/plate { move_at, squares }
import ../share/setup { Pace, Settings, Setup }
import ./crystals
import ./lake_settings
import ./lakes { ShownLake }
import ./lobby
import ./turns
import ./turn_clock
import ./salamanders
import ./talk
import ./rematch

pub const etna = Setup { name: "Etna", width: 4, height: 4, pace: :steady }
pub const glassy_etna = Setup { ..etna, quenches: 2 }
pub const daylong_etna = Setup { ..etna, pace: :slow }

// The first of these people opens a lake, and the rest join it. Returns its id.
pub fn lake_with(people: [TestClient], setup: Setup = etna) -> Text {
  id = people[0].send(Server.lobby.open(setup))
  for friend in people[1..] { friend.send(Server.lobby.join(id)) }
  id
}

// The same, but each hides their crystals, and the game starts.
pub fn game_with(people: [TestClient], hoards: [Str], setup: Setup = etna) -> Text {
  id = lake_with(people, setup)
  for seat, person in people { person.send(hide_at(id, hoards[seat])) }
  people[0].send(Server.turns.start(id))
  id
}

pub fn won_game(winner: TestClient, loser: TestClient, setup: Setup = etna) -> Text {
  id = game_with([winner, loser], ["A1 A2 A3", "B2 C3 D4"], setup)
  make_cuts([winner, loser], id, ["A1:D4 A", "B1:D4 1"])
  id
}

// Has each cut made, with any quench, by whoever's turn it is.
pub fn make_cuts(people: [TestClient], id: Str, cuts: [Str]) {
  for name in cuts {
    game = game_seen_by(people[0], id)
    people[game.cutter() else never].send(cut_along(id, game.all_turns().size, name))
  }
}

// The tests of access and secrecy learn from this how to make each call work.
pub fn make_every_call(host: TestClient, friend: TestClient) {
  gathering = lake_with([host, friend])
  friend_id = copy seen_by(host, gathering).players[1].id
  host.send(Server.lobby.remove_player(gathering, friend_id))
  host.send(Server.lobby.let_back_in(gathering, friend_id))
  friend.send(Server.lobby.join(gathering))
  friend.send(Server.lobby.leave(gathering))
  for pace in Pace.all {
    _ = host.send(change_from(gathering, seen_by(host, gathering).setup, Setup { ..etna, pace }))
  }

  host.send(Server.salamanders.add(gathering))

  playing = game_with([host, friend], ["A1 A2 A3", "A1 A2 A3"], glassy_etna)
  make_cuts([host, friend], playing, ["A1:D4 A + A1:A4"])
  friend.send(Server.turn_clock.set_away(playing, false))
  host.send(Server.talk.say(playing, "Good luck"))
  _ = host.send(Server.rematch.play_again(won_game(host, friend)))
}

pub fn cut_along(id: Str, cuts_seen: Int, name: Str) -> ExportCall<()> {
  (cut, quench) = move_at(name)
  Server.turns.cut(id, cuts_seen, cut, quench)
}

// This sends no count of upheavals, which means 0. Once the lake has grown or its time has been
// shortened, a guest's is refused, so use `hide_from` for them.
pub fn hide_at(id: Str, names: Str) -> ExportCall<()> { Server.crystals.hide(id, squares(names)) }

// Hides from a page that shows this, which may be out of date.
pub fn hide_from(shown: ShownLake, names: Str) -> ExportCall<()> {
  Server.crystals.hide(shown.id, squares(names), shown.upheavals)
}

// The call of a host whose form began at `shown`.
pub fn change_from(id: Str, shown: Setup, wanted: Setup) -> ExportCall<Settings> {
  Server.lake_settings.change(id, Edit.of(shown.settings(), wanted.settings()))
}

pub fn change_to(host: TestClient, id: Str, wanted: Setup) {
  expect host.send(change_from(id, seen_by(host, id).setup, wanted)) == wanted.settings()
  expect seen_by(host, id).setup == wanted
}

pub fn seen_by(person: TestClient, id: Str) -> ShownLake { person.send(Server.lakes.show(id)) }

pub fn game_seen_by(person: TestClient, id: Str) -> Game { seen_by(person, id).game else never }

// What the person is told when the server refuses this call.
pub fn refusal<T: Owned>(person: TestClient, call: ExportCall<T>) -> Text {
  _ = person.send(call) catch error { return error.message }
  "It wasn't refused."
}

// The same, for a call that has to leave the lake just as it was.
fn harmless_refusal<T: Owned>(person: TestClient, id: Str, call: ExportCall<T>) -> Text {
  before = seen_by(person, id)
  wait(1s)  // so that it would show if the turn's clock began again
  reason = refusal(person, call)
  expect seen_by(person, id) == before
  reason
}

pub fn why_not_change(person: TestClient, id: Str, wanted: Setup) -> Text {
  harmless_refusal(person, id, change_from(id, seen_by(person, id).setup, wanted))
}

pub fn why_not_move(person: TestClient, id: Str, move: Str) -> Text {
  harmless_refusal(person, id, cut_along(id, game_seen_by(person, id).all_turns().size, move))
}

// Two people each make a call at the same time, and the test is run for many orders of the server's
// work. Either call may be the first to leave. The replies are in the order of the arguments.
pub fn race<A: Owned, B: Owned>(
  one: (TestClient, ExportCall<A>),
  other: (TestClient, ExportCall<B>),
) -> List<Reply> {
  place = each(0, 1)
  replies = simulate(only: [], () => tasks.map_index(2, i => {
    if i == place { one.0.post_call(one.1) } else { other.0.post_call(other.1) }
  }))

  [replies[place], replies[1 - place]]
}

// The squares of Etna on which the tab draws crystals of this kind, in reading order.
pub fn squares_with(tab: BrowserTab, selector: Str) -> Text {
  names = etna.whole().squares().map(square => square.name())
  names.filter(name => tab.count(css("[data-square={name}]{selector}")) > 0).join(" ")
}

pub fn forecast(tab: BrowserTab) -> Text { tab.texts(css(".controls > p")).join("") }
