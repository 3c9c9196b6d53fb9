import server/scenarios { anonymous }
import server/two_worlds
import ../share/plate { squares }
import ./account { joined, signed_in }
import ./lobby
import ./main { play }
import ./people { invited }
import ./scenes { hide_at, lake_with, make_every_call, refusal, seen_by }

test "rivals may share squares, and each sees only their own" with scenarios {
  play(() => {
    (ann, bo) = (joined("ann"), joined("bo"))
    id = lake_with([ann, bo])
    ann.send(hide_at(id, "A1 B2 C3"))
    expect seen_by(bo, id).players.map(player => player.is_ready) == [true, false]
    expect seen_by(bo, id).own_crystals.is_empty()

    bo.send(hide_at(id, "A1 B2 D4"))
    expect seen_by(ann, id).own_crystals == squares("A1 B2 C3")
    expect seen_by(bo, id).own_crystals == squares("A1 B2 D4")
  })
}

test "only a player hides crystals, on three different squares of the lake" with scenarios {
  play(() => {
    ann = joined("ann")
    id = lake_with([ann])
    expect refusal(joined("bo"), hide_at(id, "A1 B1 C1")) == "You don't have a seat at this lake."
    for names in ["A1 B1 E1", "A1 B1 A5"] {
      expect refusal(ann, hide_at(id, names)) == "Choose squares that are on the lake."
    }

    // The page can't even make these calls, so they're written out.
    for columns in ["0 1", "0 1 0", "0 1 2 3"] {
      listed = columns.split(' ').list().map(column => "\{\"column\":{column},\"row\":0}")
      body: Text = "\{\"id\":\"{id}\",\"squares\":[{listed.join(",")}]}"
      reply =
        ann.with_header("idempotency-key", "k{columns.size}").post("/_calls/crystals/hide", body)
      expect reply.contains("Choose three different squares.")
    }
  })
}

test "a player who leaves takes their crystals with them" with scenarios {
  play(() => {
    (ann, bo) = (joined("ann"), joined("bo"))
    id = lake_with([ann, bo])
    bo.send(hide_at(id, "A1 B2 C3"))
    bo.send(Server.lobby.leave(id))
    bo.send(Server.lobby.join(id))
    expect not seen_by(bo, id).players[1].is_ready

    bo.send(hide_at(id, "A1 B2 C3"))
    ann.send(Server.lobby.close(id))
  })
}

// This plays the scene twice, and fails if any route tells an outsider the two apart. Ann shares
// all of Bo's squares in one, and none in the other.
test "nobody can tell where Ann has hidden her crystals" with scenarios {
  set_time_limit(5m)
  two_worlds.run(play, worlds => {
    (ann, bo, admin) = (joined("ann"), invited("bo").0, signed_in("admin"))
    id = lake_with([bo, ann])
    _ = worlds.secretly_either(
      owner: ann,
      outsiders: [bo, admin, anonymous()],
      () => ann.post_call(hide_at(id, "A1 A2 A3")),
      () => ann.post_call(hide_at(id, "B1 C1 D1")),
    )

    bo.send(hide_at(id, "A1 A2 A3"))
    make_every_call(bo, admin)
  })
}
