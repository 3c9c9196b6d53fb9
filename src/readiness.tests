// Who is ready after a lake has been changed.
import json
import server/scenarios { kill, start, stored_rows, TestClient }
import ../share/plate { Square, squares }
import ../share/setup { Pace, Setup }
import ./account { joined }
import ./lakes { ShownLake }
import ./lobby
import ./main { play }
import ./salamanders
import ./scenes { change_from, change_to, etna, hide_at, hide_from, lake_with, refusal, seen_by }
import ./turns

const slow_etna = Setup { ..etna, width: 8, height: 6, pace: :slow }
const huge_etna = Setup { ..etna, width: 12, height: 12 }

const bo_is_asked = "bo hasn't said that they're still ready since the lake changed."

fn who_is_ready(viewer: TestClient, id: Str) -> List<Text> {
  seen_by(viewer, id).players.filter(player => player.is_ready).map(player => player.name)
}

test "a game doesn't start with less time than a player saw, even once that's undone"
    with scenarios {
  play(() => {
    (ann, bo) = (joined("ann"), joined("bo"))
    id = lake_with([ann, bo], slow_etna)
    ann.send(hide_at(id, "A1 A2 A3"))
    bo.send(hide_at(id, "A1 B2 C3"))
    for setup in [Setup { ..slow_etna, pace: :quick }, slow_etna] {
      change_to(ann, id, setup)
      kill()
      start([])
      expect refusal(ann, Server.turns.start(id)) == bo_is_asked
      expect who_is_ready(ann, id) == ["ann"]
        and seen_by(bo, id).own_crystals == squares("A1 B2 C3")
    }
  })
}

test "a game doesn't start on a bigger lake than a player saw" with scenarios {
  play(() => {
    (ann, bo) = (joined("ann"), joined("bo"))
    id = lake_with([ann, bo])
    ann.send(Server.salamanders.add(id))
    for person in [copy ann, copy bo] { person.send(hide_at(id, "A1 A2 A3")) }
    change_to(ann, id, huge_etna)
    expect refusal(ann, Server.turns.start(id)) == bo_is_asked
    expect who_is_ready(ann, id) == ["ann", "Ember"]
  })
}

data StoredHoard { owner: Text, row: List<Square> }

StoredHoard is json.Json

// No call tells this, so it's read from the server's disk.
fn hidden_by(name: Str, id: Str) -> List<Square> {
  stored = stored_rows("hoards").first_where(row => row.key.contains(id) and row.key.contains(name))
  json.decode<StoredHoard>(stored?.value else never).row
}

test "a salamander hides afresh, anywhere on a lake that grows" with scenarios {
  play(() => {
    ann = joined("ann")
    var outside = 0
    for _ in 0..20 {
      id = lake_with([ann])
      ann.send(Server.salamanders.add(id))
      ann.send(hide_at(id, "A1 B2 D4"))
      first = hidden_by("Ember", id)
      for setup in [Setup { ..etna, name: "Hekla" }, Setup { ..etna, pace: :quick }] {
        change_to(ann, id, setup)
        expect hidden_by("Ember", id) == first
      }

      change_to(ann, id, huge_etna)
      ann.send(Server.turns.start(id))
      expect seen_by(ann, id).own_crystals == squares("A1 B2 D4")
      if not hidden_by("Ember", id).all(square => etna.whole().carries(square)) { outside += 1 }
    }

    expect outside >= 18
  })
}

// ## Against a plain model

type Guest = bo | cy

// The Bools say whether the lake has a fifth column and a fifth row.
type Step = change(Bool, Bool, Pace) | look(Guest) | hide(Guest) | sit_again(Guest)

// What one guest's page shows, and what they saw as they last became ready.
data Visit {
  person: TestClient,
  page: ShownLake,
  has_missed_a_change: Bool = false,
  has_hidden: Bool = false,
  ready_for: Setup? = none,
}

fn is_harsher(now: Setup, seen: Setup) -> Bool {
  now.width > seen.width or now.height > seen.height or now.pace.limit < seen.pace.limit
}

test "whatever a host changes, and whenever guests look and hide, nobody is caught out" (
  steps: List<Step>,
) with scenarios {
  set_time_limit(3m)
  play(() => {
    people = [joined("ann"), joined("bo"), joined("cy")]
    (ann, id) = (copy people[0], lake_with(people))
    ann.send(hide_at(id, "A1 A2 A3"))
    var visits = people[1..].map(person => Visit { person, page: seen_by(person, id) })
    var setup = etna
    for step in [Step.hide(:bo)] + steps {
      match step {
        :change(is_wide, is_tall, pace) => {
          (width, height) = (if is_wide { 5 } else { 4 }, if is_tall { 5 } else { 4 })
          wanted = Setup { ..etna, width, height, pace }
          is_blocked =
            (width < setup.width or height < setup.height) and visits.any(it => it.has_hidden)
          expect (ann.post_call(change_from(id, setup, wanted)).status() != 200) == is_blocked
          if is_blocked { continue }
          if is_harsher(wanted, setup) {
            for edit visit in visits { (visit.has_missed_a_change, visit.ready_for) = (true, none) }
          }

          setup = wanted
        }
        :look(guest) => {
          edit visit = visits[Int(guest)]
          (visit.page, visit.has_missed_a_change) = (seen_by(visit.person, id), false)
        }
        :hide(guest) => {
          edit visit = visits[Int(guest)]
          _ = visit.person.post_call(hide_from(visit.page, "A1 B2 C3"))
          if not visit.has_missed_a_change {
            (visit.has_hidden, visit.ready_for) = (true, some(visit.page.setup))
          }
        }
        :sit_again(guest) => {
          edit visit = visits[Int(guest)]
          visit.person.send(Server.lobby.leave(id))
          visit.person.send(Server.lobby.join(id))
          (visit.has_hidden, visit.ready_for) = (false, none)
        }
      }

      ready = visits.filter(visit => visit.ready_for is not none).map(visit => visit.person.name)
      expect who_is_ready(ann, id).sorted() == [Text("ann")] + ready
    }

    has_started = ann.post_call(Server.turns.start(id)).status() == 200
    expect has_started == visits.all(visit => visit.ready_for is not none)
    if has_started {
      played = seen_by(ann, id).setup
      expect visits.all(visit => visit.ready_for is some(seen) and not is_harsher(played, seen))
    }
  })
}
