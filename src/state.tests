// These tests break each rule in `State.rules` on purpose. The mutations never do, so nothing else
// would notice if a rule were weakened or removed.
import ../share/plate { squares }
import ./lake { Player }
import ./scenes { etna }

fn player(id: Str) -> Player { Player { id, name: id } }

fn hide(edit db: State, player_id: Str, names: Str) {
  db.hoards.put(("etna", player_id), Private(player_id, Hoard(squares(names))))
}

// Ann has opened a lake, and Bo has joined it.
fn gathering() -> State {
  var sample = State {}
  sample.lakes.put("etna", Lake {
    setup: etna,
    host_id: "ann",
    players: [player("ann"), player("bo")],
  })

  sample
}

// The name of the rule that `user_id` would break by making this edit.
fn broken_by(user_id: Str, before: State, role: Int = 0, make_edit: fn(edit State)) -> Text? {
  var after = copy before, tx = saved_state.fake_tx(user_id, Moment.epoch(), role)
  make_edit(edit after)
  saved_state.run_rules(before, after, edit tx)
  tx.broken_rule.map(rule => "{rule.text()}")
}

// The same, for an edit of the lake.
fn broken_at_lake(user_id: Str, before: State, make_edit: fn(edit Lake)) -> Text? {
  broken_by(user_id, before, db => { _ = db.lakes.update("etna", make_edit) })
}

test "only staff can set someone else's name" {
  expect broken_by("ann", State {}, db => db.names.put("ann", "Ann")) is none
  expect broken_by("bo", State {}, Role.staff.rank(), db => db.names.put("ann", "Ann")) is none
  expect broken_by("bo", State {}, db => db.names.put("ann", "Ann"))
    == "only staff can set someone else's name"
}

test "nobody opens a lake in someone else's name" {
  lake = Lake { setup: etna, host_id: "ann", players: [player("ann")] }
  expect broken_by("ann", State {}, db => db.lakes.put("etna", lake)) is none
  expect broken_by("bo", State {}, db => db.lakes.put("etna", lake))
    == "nobody opens a lake in someone else's name"
}

test "only the host closes a lake" {
  expect broken_by("ann", gathering(), db => db.lakes.remove("etna")) is none
  expect broken_by("bo", gathering(), db => db.lakes.remove("etna"))
    == "only the host closes a lake"
}

test "nobody is given a seat by someone else" {
  expect broken_at_lake("cy", gathering(), lake => lake.players.push(player("cy"))) is none
  expect broken_at_lake("ann", gathering(), lake => lake.players.push(player("cy")))
    == "nobody is given a seat by someone else"
}

test "only the host removes another player" {
  expect broken_at_lake(each("ann", "bo"), gathering(), lake => lake.players.truncate(1)) is none
  expect broken_at_lake("cy", gathering(), lake => lake.players.truncate(1))
    == "only the host removes another player"
}

test "a player hides only their own crystals" {
  expect broken_by("bo", gathering(), db => hide(edit db, "bo", "A1 B1 C1")) is none
  expect broken_by("ann", gathering(), db => hide(edit db, "bo", "A1 B1 C1"))
    == "a player hides only their own crystals"
}
