// Who is ready after a lake has been changed.
import json
import test_tabs { css }
import server/scenarios { kill, start, stored_rows, TestClient, wait }
import server/two_worlds
import ../share/plate { Square, squares }
import ../share/setup { Pace, Setup }
import ./account { joined, named, signed_in }
import ./lakes { ShownLake }
import ./lobby
import ./main { play }
import ./people { invited }
import ./salamanders
import ./scenes {
  change_from, change_to, daylong_etna, etna, game_seen_by, hide_at, hide_from, lake_with,
  make_cuts, make_every_call, race, refusal, seen_by, squares_with,
}
import ./turns

const slow_etna = Setup { ..etna, width: 8, height: 6, pace: :slow }
const wider_etna = Setup { ..daylong_etna, width: 5 }
const huge_etna = Setup { ..etna, width: 12, height: 12 }

pub const bo_is_asked = "bo hasn't said that they're still ready since the lake changed."

pub fn who_is_ready(viewer: TestClient, id: Str) -> List<Text> {
  seen_by(viewer, id).players.filter(player => player.is_ready).map(player => player.name)
}

test "a game doesn't start with less time than a player saw, even once that's undone"
    with scenarios {
  play(() => {
    (ann, bo) = (joined("ann"), joined("bo"))
    id = lake_with([ann, bo], slow_etna)
    ann.send(hide_at(id, "A1 A2 A3"))
    bo.send(hide_at(id, "A1 B2 C3"))
    for setup in [Setup { ..slow_etna, pace: :quick }, slow_etna] {
      change_to(ann, id, setup)
      kill()
      start([])
      expect refusal(ann, Server.turns.start(id)) == bo_is_asked
      expect who_is_ready(ann, id) == ["ann"]
        and seen_by(bo, id).own_crystals == squares("A1 B2 C3")
    }
  })
}

test "a game doesn't start on a bigger lake than a player saw" with scenarios {
  play(() => {
    (ann, bo) = (joined("ann"), joined("bo"))
    id = lake_with([ann, bo])
    ann.send(Server.salamanders.add(id))
    for person in [copy ann, copy bo] { person.send(hide_at(id, "A1 A2 A3")) }
    change_to(ann, id, huge_etna)
    expect refusal(ann, Server.turns.start(id)) == bo_is_asked
    expect who_is_ready(ann, id) == ["ann", "Ember"]
  })
}

data StoredHoard { owner: Text, row: List<Square> }

StoredHoard is json.Json

// No call tells this, so it's read from the server's disk.
fn hidden_by(name: Str, id: Str) -> List<Square> {
  stored = stored_rows("hoards").first_where(row => row.key.contains(id) and row.key.contains(name))
  json.decode<StoredHoard>(stored?.value else never).row
}

test "a salamander hides afresh, anywhere on a lake that grows" with scenarios {
  play(() => {
    ann = joined("ann")
    var outside = 0
    for _ in 0..20 {
      id = lake_with([ann])
      ann.send(Server.salamanders.add(id))
      ann.send(hide_at(id, "A1 B2 D4"))
      first = hidden_by("Ember", id)
      for setup in [Setup { ..etna, name: "Hekla" }, Setup { ..etna, pace: :quick }] {
        change_to(ann, id, setup)
        expect hidden_by("Ember", id) == first
      }

      change_to(ann, id, huge_etna)
      ann.send(Server.turns.start(id))
      expect seen_by(ann, id).own_crystals == squares("A1 B2 D4")
      if not hidden_by("Ember", id).all(square => etna.whole().carries(square)) { outside += 1 }
    }

    expect outside >= 18
  })
}

test "if a guest keeps their crystals just as the lake grows again, they aren't ready"
    with scenarios {
  play(() => {
    (ann, bo) = (joined("ann"), joined("bo"))
    id = lake_with([ann, bo])
    for person in [copy ann, copy bo] { person.send(hide_at(id, "A1 A2 A3")) }
    change_to(ann, id, slow_etna)
    keep = hide_from(seen_by(bo, id), "A1 A2 A3")
    _ = race((ann, change_from(id, slow_etna, huge_etna)), (bo, keep))
    expect seen_by(ann, id).setup == huge_etna
      and refusal(ann, Server.turns.start(id)) == bo_is_asked
  })
}

test "if a shorter time races the start, only one of them is accepted" with scenarios {
  play(() => {
    (ann, phone, bo) = (joined("ann"), signed_in("ann"), joined("bo"))
    id = lake_with([ann, bo])
    for person in [copy ann, copy bo] { person.send(hide_at(id, "A1 A2 A3")) }
    quicker = change_from(id, etna, Setup { ..etna, pace: :quick })
    [change, starting] = race((phone, quicker), (ann, Server.turns.start(id))) else never
    lake = seen_by(bo, id)
    if change.status() == 200 {
      expect starting.contains(bo_is_asked) and lake.game is none
    } else {
      expect change.contains("The game has already started.")
      expect lake.game is not none and lake.setup == etna
    }
  })
}

test "nobody can tell whether a guest kept their crystals or moved them" with scenarios {
  set_time_limit(5m)
  two_worlds.run(play, worlds => {
    (ann, bo, admin) = (invited("ann").0, joined("bo"), signed_in("admin"))
    id = lake_with([ann, bo])
    bo.send(hide_at(id, "A1 A2 A3"))
    change_to(ann, id, huge_etna)
    page = seen_by(bo, id)
    _ = worlds.secretly_either(
      owner: bo,
      outsiders: [ann, admin],
      () => bo.post_call(hide_from(page, "A1 A2 A3")),
      () => bo.post_call(hide_from(page, "L10 L11 L12")),
    )

    make_every_call(ann, admin)
  })
}

// ## The page

test "a guest is told why they're asked again, and keeps their crystals with one press"
    with scenarios, test_tabs {
  play(() => {
    (ann, bo) = (joined("ann"), joined("bo"))
    id = lake_with([ann, bo], slow_etna)
    ann.send(hide_at(id, "A1 A2 A3"))
    bo.send(hide_at(id, "A1 B2 C3"))
    for setup in [Setup { ..slow_etna, pace: :quick }, slow_etna] { change_to(ann, id, setup) }
    (anns, bos) = (ann.open_tab("/lakes/{id}"), bo.open_tab("/"))
    expect anns.is_visible("Waiting for bo to say that they're still ready.")
    expect anns.is_disabled("Start the game") and not anns.is_visible("Keep them there")
    expect bos.texts(css(".current .badge")) == ["Changed: waiting for you"]

    bos.click("Etna")
    expect bos.is_visible(
      "The host shortened the time for each cut after you hid your crystals. The lake is now 8 × 6 squares, with 1 day for each cut."
    )
    expect squares_with(bos, ".own") == "A1 B2 C3"
    bos.click("Keep them there")
    expect bos.is_visible("Waiting for ann to start.")
    bos.click("Lakes")
    expect bos.texts(css(".current .badge")) == ["Not started"]
    wait(1s)
    anns.click("Start the game")
    expect anns.is_visible("Your cut") and seen_by(bo, id).own_crystals == squares("A1 B2 C3")
  })
}

test "guests who keep and move their crystals are shown as ready in the same way"
    with scenarios, test_tabs {
  play(() => {
    (ann, bo, cy) = (joined("ann"), joined("bo"), joined("cy"))
    id = lake_with([ann, bo, cy])
    ann.send(Server.salamanders.add(id))
    for person in [copy ann, copy bo, copy cy] { person.send(hide_at(id, "A1 A2 A3")) }
    [anns, bos, cys, watcher] =
      [copy ann, copy bo, copy cy, joined("di")].map(it => it.open_tab("/lakes/{id}")) else never
    change_to(ann, id, Setup { ..etna, name: "Hekla", pace: :slow })
    expect who_is_ready(ann, id) == ["ann", "bo", "cy", "Ember"]
    change_to(ann, id, Setup { ..huge_etna, pace: :slow })
    wait(1s)
    expect watcher.texts(css(".players .badge")) == ["Ready", "Choosing", "Choosing", "Ready"]
    expect cys.screen().contains("The host made the lake bigger after you hid your crystals.")

    bos.click("Keep them there")
    for label in ["L10", "L11", "L12", "Hide my crystals"] { cys.click(label) }
    wait(1s)
    expect seen_by(cy, id).own_crystals == squares("L10 L11 L12")
    for tab in [copy anns, copy watcher] {
      expect tab.texts(css(".players li"))[1..3] == ["bo Ready", "cy Ready"]
    }

    anns.click("Start the game")
    expect anns.is_visible("Your cut")
  })
}

test "keeping crystals from a page that missed a change doesn't make a guest ready"
    with scenarios, test_tabs {
  play(() => {
    (ann, bo) = (joined("ann"), joined("bo"))
    id = lake_with([ann, bo], slow_etna)
    bo.send(hide_at(id, "A1 B1 C1"))
    wider = Setup { ..slow_etna, width: 10 }
    change_to(ann, id, wider)
    expect refusal(ann, change_from(id, wider, slow_etna))
      .starts_with("The lake can't lose columns or rows while another player has hidden")

    tab = bo.open_tab("/lakes/{id}")
    tab.set_network(:offline)
    change_to(ann, id, Setup { ..wider, height: 8, pace: :quick })
    wait(1s)
    expect tab.screen().contains("The lake is now 10 × 6 squares")
    tab.click("Keep them there")
    tab.set_network(:ok)
    wait(10s)
    expect tab.screen().contains("The host has changed the lake. Take another look first.")
    expect tab.is_visible(
      "The host made the lake bigger and shortened the time for each cut after you hid your crystals. The lake is now 10 × 8 squares, with 30 seconds for each cut."
    )
    expect who_is_ready(ann, id).is_empty()

    tab.click("Keep them there")
    expect who_is_ready(ann, id) == ["bo"] and seen_by(bo, id).own_crystals == squares("A1 B1 C1")
  })
}

test "a guest who hadn't hidden before a change is only asked to hide" with scenarios, test_tabs {
  play(() => {
    (ann, bo) = (named("Ann"), named("Bo"))
    id = lake_with([ann, bo], daylong_etna)
    ann.send(hide_at(id, "A1 A2 A3"))
    change_to(ann, id, Setup { ..daylong_etna, pace: :quick })
    tab = bo.open_tab("/")
    expect tab.texts(css(".current .badge")) == ["Hide your crystals"]
    tab.click("Etna")
    expect tab.is_visible("Mark three squares") and not tab.is_visible("Are you still ready?")
    expect refusal(ann, Server.turns.start(id)) == "Bo hasn't hidden their crystals yet."

    for label in ["B2", "C3", "D4", "Hide my crystals"] { tab.click(label) }
    expect who_is_ready(ann, id) == ["Ann", "Bo"]
  })
}

test "the page waits first for those who haven't hidden, but a start names the first who isn't ready"
    with scenarios, test_tabs {
  play(() => {
    (ann, bo, cy) = (named("Ann"), named("Bo"), named("Cy"))
    id = lake_with([ann, bo, cy], daylong_etna)
    for person in [copy ann, copy bo] { person.send(hide_at(id, "A1 A2 A3")) }
    change_to(ann, id, wider_etna)
    tab = ann.open_tab("/lakes/{id}")
    expect tab.is_visible("Waiting for Cy to hide their crystals.")
    expect refusal(ann, Server.turns.start(id))
      == "Bo hasn't said that they're still ready since the lake changed."

    cy.send(hide_from(seen_by(cy, id), "A1 A2 A3"))
    wait(1s)
    expect tab.is_visible("Waiting for Bo to say that they're still ready.")
    tab.click("Remove Bo")
    expect tab.is_visible("Everyone is ready.")
    tab.click("Start the game")
    expect tab.is_visible("Your cut")
  })
}

test "a guest who drops their new marks hasn't yet kept their crystals" with scenarios, test_tabs {
  play(() => {
    (ann, bo) = (named("Ann"), named("Bo"))
    id = lake_with([ann, bo], daylong_etna)
    bo.send(hide_at(id, "B2 C3 D4"))
    change_to(ann, id, wider_etna)
    tab = bo.open_tab("/lakes/{id}")
    tab.click("E1")
    expect tab.texts(css(".controls button")) == ["Leave them where they were", "Hide my crystals"]

    tab.click("Leave them where they were")
    expect who_is_ready(ann, id).is_empty() and seen_by(bo, id).own_crystals == squares("B2 C3 D4")
    expect squares_with(tab, ".own") == "B2 C3 D4"
    expect tab.texts(css(".controls button")) == ["Keep them there"]
  })
}

test "the host may hide from a page that hasn't shown her own change" with scenarios {
  play(() => {
    (ann, phone) = (named("Ann"), signed_in("ann"))
    id = lake_with([ann], daylong_etna)
    page = seen_by(phone, id)
    change_to(ann, id, wider_etna)
    phone.send(hide_from(page, "A1 A2 A3"))
    expect who_is_ready(ann, id) == ["Ann"] and seen_by(ann, id).own_crystals == squares("A1 A2 A3")
  })
}

// ## Against a plain model

type Guest = bo | cy

// The Bools say whether the lake has a fifth column and a fifth row.
type Step = change(Bool, Bool, Pace) | look(Guest) | hide(Guest) | sit_again(Guest)

// What one guest's page shows, and what they saw as they last became ready.
data Visit {
  person: TestClient,
  page: ShownLake,
  has_missed_upheaval: Bool = false,
  has_hidden: Bool = false,
  ready_for: Setup? = none,
}

fn is_upheaval(seen: Setup, now: Setup) -> Bool {
  now.width > seen.width or now.height > seen.height or now.pace.limit < seen.pace.limit
}

test "whatever a host changes, and whenever guests look and hide, nobody is caught out" (
  steps: List<Step>,
) with scenarios {
  set_time_limit(3m)
  play(() => {
    people = [joined("ann"), joined("bo"), joined("cy")]
    (ann, id) = (copy people[0], lake_with(people))
    ann.send(hide_at(id, "A1 A2 A3"))
    var visits = people[1..].map(person => Visit { person, page: seen_by(person, id) })
    var setup = etna
    for step in [Step.hide(:bo)] + steps {
      match step {
        :change(is_wide, is_tall, pace) => {
          (width, height) = (if is_wide { 5 } else { 4 }, if is_tall { 5 } else { 4 })
          wanted = Setup { ..etna, width, height, pace }
          is_blocked =
            (width < setup.width or height < setup.height) and visits.any(it => it.has_hidden)
          expect (ann.post_call(change_from(id, setup, wanted)).status() != 200) == is_blocked
          if is_blocked { continue }
          if is_upheaval(setup, wanted) {
            for edit visit in visits { (visit.has_missed_upheaval, visit.ready_for) = (true, none) }
          }

          setup = wanted
        }
        :look(guest) => {
          edit visit = visits[Int(guest)]
          (visit.page, visit.has_missed_upheaval) = (seen_by(visit.person, id), false)
        }
        :hide(guest) => {
          edit visit = visits[Int(guest)]
          _ = visit.person.post_call(hide_from(visit.page, "A1 B2 C3"))
          if not visit.has_missed_upheaval {
            (visit.has_hidden, visit.ready_for) = (true, some(visit.page.setup))
          }
        }
        :sit_again(guest) => {
          edit visit = visits[Int(guest)]
          visit.person.send(Server.lobby.leave(id))
          visit.person.send(Server.lobby.join(id))
          (visit.has_hidden, visit.ready_for) = (false, none)
        }
      }

      ready = visits.filter(visit => visit.ready_for is not none).map(visit => visit.person.name)
      expect who_is_ready(ann, id).sorted() == [Text("ann")] + ready
    }

    has_started = ann.post_call(Server.turns.start(id)).status() == 200
    expect has_started == visits.all(visit => visit.ready_for is not none)
    if has_started {
      played = seen_by(ann, id).setup
      expect visits.all(visit => visit.ready_for is some(seen) and not is_upheaval(seen, played))
    }
  })
}
