// These tests break each rule in `State.rules` on purpose. The mutations never do, so nothing else
// would notice if a rule were weakened or removed.
import ../share/game { game_after }
import ../share/plate { plate_at, squares }
import ./lake { Player }
import ./limits { hosting }
import ./scenes { etna }

fn player(id: Str) -> Player { Player { id, name: id } }

fn hide(edit db: State, player_id: Str, names: Str) {
  db.hoards.put(("etna", player_id), Private(player_id, Hoard(squares(names))))
}

// Ann has opened a lake, and Bo has joined it.
fn gathering() -> State {
  var sample = State {}
  sample.lakes.put("etna", Lake {
    setup: etna,
    host_id: "ann",
    players: [player("ann"), player("bo")],
  })

  sample
}

const hoards: [Str] = ["A1 A2 D4", "B1 C3 D4"]

fn ready() -> State {
  var sample = gathering()
  hide(edit sample, "ann", hoards[0])
  hide(edit sample, "bo", hoards[1])
  sample
}

// Ann has cut, and Bo's cut will end the round.
fn playing() -> State {
  var sample = ready()
  _ = sample.lakes.update("etna", lake => { lake.game = game_after(hoards, ["A1:D4 A"]) })
  sample
}

fn finish_round(edit lake: Lake) { lake.game = game_after(hoards, ["A1:D4 A", "B1:D4 1"]) }
fn begin(edit lake: Lake) { lake.game = game_after(hoards, []) }

// The name of the rule that `user_id` would break by making this edit.
fn broken_by(
  user_id: Str,
  before: State,
  role: Int = 0,
  at: Duration = 0s,
  make_edit: fn(edit State),
) -> Text? {
  var after = copy before, tx = saved_state.fake_tx(user_id, Moment.epoch() + at, role)
  make_edit(edit after)
  saved_state.run_rules(before, after, edit tx)
  tx.broken_rule.map(rule => "{rule.text()}")
}

// The same, for an edit of the lake.
fn broken_at_lake(
  user_id: Str,
  before: State,
  at: Duration = 0s,
  make_edit: fn(edit Lake),
) -> Text? {
  broken_by(user_id, before, 0, at, db => { _ = db.lakes.update("etna", make_edit) })
}

test "only staff can set someone else's name" {
  expect broken_by("ann", State {}, db => db.names.put("ann", "Ann")) is none
  expect broken_by("bo", State {}, Role.staff.rank(), db => db.names.put("ann", "Ann")) is none
  expect broken_by("bo", State {}, db => db.names.put("ann", "Ann"))
    == "only staff can set someone else's name"
}

fn new_lake(host_id: Str) -> Lake {
  Lake { setup: etna, host_id, players: [player(host_id)], opened_at: Moment.epoch() }
}

test "nobody opens a lake in someone else's name" {
  lake = new_lake("ann")
  expect broken_by("ann", State {}, db => db.lakes.put("etna", lake)) is none
  expect broken_by("bo", State {}, db => db.lakes.put("etna", lake))
    == "nobody opens a lake in someone else's name"
}

test "nobody takes over a lake, or changes its host's settings" {
  rule = "nobody takes over a lake, or changes its host's settings"
  expect broken_at_lake("bo", gathering(), lake => { lake.host_id = "bo" }) == rule
  expect broken_at_lake("bo", gathering(), lake => { lake.setup.pace = :quick }) == rule
  expect broken_at_lake("ann", gathering(), lake => { lake.setup.pace = :quick }) is none
}

test "a lake's number of quenches never changes" {
  expect broken_at_lake("ann", gathering(), lake => { lake.setup.quenches = 1 })
    == "a lake's number of quenches never changes"
}

test "only the host closes a lake" {
  expect broken_by("ann", gathering(), db => db.lakes.remove("etna")) is none
  expect broken_by("bo", gathering(), db => db.lakes.remove("etna"))
    == "only the host closes a lake"
}

test "nobody is given a seat by someone else" {
  expect broken_at_lake("cy", gathering(), lake => lake.players.push(player("cy"))) is none
  expect broken_at_lake("ann", gathering(), lake => lake.players.push(player("cy")))
    == "nobody is given a seat by someone else"
}

test "nobody takes a second seat" {
  expect broken_at_lake("bo", gathering(), lake => lake.players.push(player("bo")))
    == "nobody takes a second seat"
}

test "the host has the first seat" {
  rule = "the host has the first seat"
  expect broken_at_lake("ann", gathering(), lake => { _ = lake.players.remove(0) }) == rule
  expect broken_at_lake("bo", gathering(), lake => lake.players.reverse()) == rule
}

test "players sit in the order that they came" {
  rule = "players sit in the order that they came"
  expect broken_at_lake("cy", gathering(), lake => lake.players.insert(1, player("cy"))) == rule
  expect broken_at_lake("ann", gathering(), lake => { lake.players[1].name = "Loser" }) == rule
}

test "only the host removes another player" {
  expect broken_at_lake("ann", gathering(), remove_bo) is none
  expect broken_at_lake("bo", gathering(), lake => lake.players.truncate(1)) is none
  expect broken_at_lake("cy", gathering(), lake => lake.players.truncate(1))
    == "only the host removes another player"
}

fn remove_bo(edit lake: Lake) {
  lake.players.truncate(1)
  lake.removed_ids.add("bo")
}

test "a lake keeps out just those whom its host removed" {
  rule = "a lake keeps out just those whom its host removed"
  expect broken_at_lake("ann", gathering(), lake => lake.players.truncate(1)) == rule
  expect broken_at_lake("bo", gathering(), remove_bo) == rule
  outsider = each("bo", "cy")
  expect broken_at_lake("ann", gathering(), lake => { lake.removed_ids.add(outsider) }) == rule
}

fn without_cy(take sample: State) -> State {
  _ = sample.lakes.update("etna", lake => { lake.removed_ids.add("cy") })
  sample
}

test "someone who was removed takes no seat" {
  sample = without_cy(gathering())
  expect broken_at_lake("di", sample, lake => lake.players.push(player("di"))) is none
  expect broken_at_lake("cy", sample, lake => lake.players.push(player("cy")))
    == "someone who was removed takes no seat"
}

fn let_all_in(edit lake: Lake) { lake.removed_ids.clear() }

test "only the host lets someone back in, before the game" {
  rule = "only the host lets someone back in, before the game"
  expect broken_at_lake("ann", without_cy(gathering()), let_all_in) is none
  expect broken_at_lake(each("bo", "cy", ""), without_cy(gathering()), let_all_in) == rule
  expect broken_at_lake("ann", without_cy(playing()), let_all_in) == rule
}

// The user opens a lake, and makes `next_id` Etna's rematch.
fn broken_by_rematch(user_id: Str, next_id: Str) -> Text? {
  var sample = playing()
  sample.lakes.put("private", Lake { setup: etna, host_id: "di", players: [player("di")] })
  broken_by(user_id, sample, db => {
    db.lakes.put("new", new_lake(user_id))
    _ = db.lakes.update("etna", lake => { lake.rematch_id = next_id })
  })
}

test "a rematch is a new lake, opened by a player" {
  rule = "a rematch is a new lake, opened by a player"
  expect broken_by_rematch("bo", "new") is none
  expect broken_by_rematch("bo", "private") == rule
  expect broken_by_rematch("cy", "new") == rule
}

fn open_anns(edit db: State) { db.lakes.put("new", new_lake("ann")) }

test "a lake is dated when it's opened" {
  rule = "a lake is dated when it's opened"
  expect broken_by("ann", State {}, at: 1h, open_anns) == rule
  expect broken_by("ann", State {}, db => db.lakes.put("new", Lake {
    ..new_lake("ann"),
    opened_at: none,
  })) == rule

  expect broken_at_lake("ann", gathering(), lake => { lake.opened_at = Moment.epoch() }) == rule
}

test "nobody opens a 21st unfinished lake, but someone who has more may play on" {
  expect broken_by("ann", hosting(19, none), open_anns) is none
  expect broken_by("ann", hosting(20, none), open_anns) == "nobody opens a 21st unfinished lake"
  expect broken_by("ann", hosting(30, none), db => {
    db.lakes.remove("0")
    _ = db.lakes.update("1", remove_bo)
  }) is none
}

test "nobody opens a 101st lake in 24 hours" {
  expect broken_by("ann", hosting(99, Moment.epoch(), is_finished: true), open_anns) is none
  expect broken_by("ann", hosting(100, Moment.epoch(), is_finished: true), open_anns)
    == "nobody opens a 101st lake in 24 hours"
}

fn count_anns(edit db: State) { limits.count_change(edit db.changes, "ann", Moment.epoch()) }

// `add_to_change` counts the change itself, even though it edits nothing.
test "nobody makes over 10,000 changes in 24 hours" {
  var sample = State {}
  for _ in 0..9_999 { count_anns(edit sample) }
  expect broken_by("ann", sample, _ => {}) is none
  count_anns(edit sample)
  expect broken_by("ann", sample, _ => {})?.starts_with("You've made 10,000 changes") == true
  expect broken_by(each("bo", ""), sample, _ => {}) is none
}

fn forget_anns(edit db: State) { db.changes.remove(("ann", Moment.epoch(), 0)) }

test "a change counts against its maker for 24 hours" {
  rule = "a change counts against its maker for 24 hours"
  var sample = State {}
  count_anns(edit sample)
  expect broken_by("bo", sample, count_anns) == rule
  expect broken_by("ann", sample, at: 24h - 1ms, forget_anns) == rule
  expect broken_by("ann", sample, at: 24h, forget_anns) is none
}

test "a player hides only their own crystals" {
  expect broken_by("bo", gathering(), db => hide(edit db, "bo", "A1 B1 C1")) is none
  expect broken_by("ann", gathering(), db => hide(edit db, "bo", "A1 B1 C1"))
    == "a player hides only their own crystals"
}

test "no crystal moves once the game has started" {
  expect broken_by("bo", playing(), db => hide(edit db, "bo", "A1 B1 C1"))
    == "no crystal moves once the game has started"
}

test "crystals are taken away only with their seat" {
  expect broken_by(each("ann", "cy"), ready(), db => db.hoards.remove(("etna", "bo")))
    == "crystals are taken away only with their seat"
}

test "only the host starts a game" {
  expect broken_at_lake("ann", ready(), begin) is none
  expect broken_at_lake("bo", ready(), begin) == "only the host starts a game"
}

test "a game keeps its lake and its players" {
  rule = "a game keeps its lake and its players"
  expect broken_by("ann", playing(), db => db.lakes.remove("etna")) == rule
  expect broken_at_lake("ann", playing(), lake => lake.players.reverse()) == rule
  expect broken_at_lake("ann", playing(), lake => { lake.setup.width = 5 }) == rule
  expect broken_at_lake("ann", playing(), lake => { lake.game = none }) == rule
}

test "a player cuts only on their own turn" {
  expect broken_at_lake("bo", playing(), finish_round) is none
  expect broken_at_lake(each("ann", ""), playing(), finish_round)
    == "a player cuts only on their own turn"
}

fn finish_late(edit lake: Lake) {
  finish_round(edit lake)
  lake.turn_began += 120s
}

test "a turn's clock runs from when the turn began" {
  rule = "a turn's clock runs from when the turn began"
  expect broken_at_lake("bo", playing(), 10s, finish_round) == rule
  expect broken_at_lake("bo", playing(), 10s, lake => { lake.turn_began += 10s }) == rule
}

test "only the clock cuts for a player, and only once their time is up" {
  expect broken_at_lake("", playing(), 120s, finish_late) is none
  expect broken_at_lake("", playing(), 119s, finish_round) == "a player cuts only on their own turn"
  expect broken_at_lake("ann", playing(), 1h, finish_round)
    == "a player cuts only on their own turn"
}

fn send_bo_away(edit lake: Lake) { lake.players[1].is_away = true }

test "nobody marks another player as away" {
  expect broken_at_lake("bo", playing(), send_bo_away) is none
  expect broken_at_lake("", playing(), 120s, send_bo_away) is none
  expect broken_at_lake(each("ann", ""), playing(), send_bo_away)
    == "nobody marks another player as away"
}

test "cuts are made one at a time, and never taken back" {
  cuts: List<Str> = each([], ["A1:D4 B"], ["A1:D4 A", "B1:D4 1", "A1:A4 1"])
  expect broken_at_lake("bo", playing(), lake => { lake.game = game_after(hoards, cuts) })
    == "cuts are made one at a time, and never taken back"
}

test "a game is just what its cuts lead to" {
  rule = "a game is just what its cuts lead to"
  expect broken_at_lake("ann", gathering(), begin) == rule

  cheat = each(0..4)
  broken = broken_at_lake("bo", playing(), lake => {
    finish_round(edit lake)
    if edit lake.game is some(game) {
      match cheat {
        0 => game.rounds[0].sunk = plate_at("A1:A4")
        1 => game.rounds[0].exposed.truncate(1)
        2 => game.crust.plates.truncate(1)
        else => game.order.truncate(1)
      }
    }
  })

  expect broken == rule
}

test "no game allows more quenches than its lake" {
  expect broken_at_lake("ann", ready(), lake => { lake.game = game_after(hoards, [], quenches: 1) })
    == "a game is just what its cuts lead to"
}

test "only the host seats a salamander, and hides its crystals" {
  expect broken_at_lake("ann", gathering(), lake => lake.players.push(player("Ember"))) is none
  expect broken_at_lake("bo", gathering(), lake => lake.players.push(player("Ember")))
    == "nobody is given a seat by someone else"
  expect broken_by("bo", gathering(), db => hide(edit db, "Ember", "A1 B1 C1"))
    == "a player hides only their own crystals"
}

fn quote(edit db: State, author_id: Str) {
  db.remarks.put(("etna", "1"), Remark { author_id, text: "Hello" })
}

test "only players talk, and in their own names" {
  rule = "only players talk, and in their own names"
  expect broken_by("bo", gathering(), db => quote(edit db, "bo")) is none
  expect broken_by("bo", gathering(), db => quote(edit db, "ann")) == rule
  expect broken_by("cy", gathering(), db => quote(edit db, "cy")) == rule
}

test "no remark is rewritten, or removed by an outsider" {
  rule = "no remark is rewritten, or removed by an outsider"
  var sample = gathering()
  quote(edit sample, "ann")
  expect broken_by("bo", sample, db => db.remarks.remove(("etna", "1"))) is none
  expect broken_by("cy", sample, db => db.remarks.remove(("etna", "1"))) == rule
  expect broken_by("bo", sample, db => quote(edit db, "bo")) == rule
}
