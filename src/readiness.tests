// Who is ready after a lake has been changed.
import json
import server/scenarios { kill, start, stored_rows, TestClient }
import ../share/plate { Square, squares }
import ../share/setup { Setup }
import ./account { joined }
import ./lobby
import ./main { play }
import ./salamanders
import ./scenes { change_to, etna, hide_at, lake_with, refusal, seen_by }
import ./turns

const slow_etna = Setup { ..etna, width: 8, height: 6, pace: :slow }
const huge_etna = Setup { ..etna, width: 12, height: 12 }

const bo_is_asked = "bo hasn't said that they're still ready since the lake changed."

fn who_is_ready(viewer: TestClient, id: Str) -> List<Text> {
  seen_by(viewer, id).players.filter(player => player.is_ready).map(player => player.name)
}

test "a game doesn't start with less time than a player saw, even once that's undone"
    with scenarios {
  play(() => {
    (ann, bo) = (joined("ann"), joined("bo"))
    id = lake_with([ann, bo], slow_etna)
    ann.send(hide_at(id, "A1 A2 A3"))
    bo.send(hide_at(id, "A1 B2 C3"))
    for setup in [Setup { ..slow_etna, pace: :quick }, slow_etna] {
      change_to(ann, id, setup)
      kill()
      start([])
      expect refusal(ann, Server.turns.start(id)) == bo_is_asked
      expect who_is_ready(ann, id) == ["ann"]
        and seen_by(bo, id).own_crystals == squares("A1 B2 C3")
    }
  })
}

test "a game doesn't start on a bigger lake than a player saw" with scenarios {
  play(() => {
    (ann, bo) = (joined("ann"), joined("bo"))
    id = lake_with([ann, bo])
    ann.send(Server.salamanders.add(id))
    for person in [copy ann, copy bo] { person.send(hide_at(id, "A1 A2 A3")) }
    change_to(ann, id, huge_etna)
    expect refusal(ann, Server.turns.start(id)) == bo_is_asked
    expect who_is_ready(ann, id) == ["ann", "Ember"]
  })
}

data StoredHoard { owner: Text, row: List<Square> }

StoredHoard is json.Json

// No call tells this, so it's read from the server's disk.
fn hidden_by(name: Str, id: Str) -> List<Square> {
  stored = stored_rows("hoards").first_where(row => row.key.contains(id) and row.key.contains(name))
  json.decode<StoredHoard>(stored?.value else never).row
}

test "a salamander hides afresh, anywhere on a lake that grows" with scenarios {
  play(() => {
    ann = joined("ann")
    var outside = 0
    for _ in 0..20 {
      id = lake_with([ann])
      ann.send(Server.salamanders.add(id))
      ann.send(hide_at(id, "A1 B2 D4"))
      first = hidden_by("Ember", id)
      for setup in [Setup { ..etna, name: "Hekla" }, Setup { ..etna, pace: :quick }] {
        change_to(ann, id, setup)
        expect hidden_by("Ember", id) == first
      }

      change_to(ann, id, huge_etna)
      ann.send(Server.turns.start(id))
      expect seen_by(ann, id).own_crystals == squares("A1 B2 D4")
      if not hidden_by("Ember", id).all(square => etna.whole().carries(square)) { outside += 1 }
    }

    expect outside >= 18
  })
}
