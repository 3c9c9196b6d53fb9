// Stores that earlier releases saved still open. Each was written by a scene, on the last release
// that lacked what its folder is named for.
import test_tabs { css }
import server/scenarios { TestClient }
import ../share/setup { Setup }
import ./account { signed_in }
import ./home
import ./main { play_on }
import ./readiness { bo_is_asked, who_is_ready }
import ./rematch
import ./scenes { change_to, game_seen_by, hide_at, make_cuts, refusal, seen_by, why_not_move }
import ./turns

// Ann hid at A1, A2 and D4 of Etna, and Bo at B1, C3 and D4. They then cut "A1:D4 A", "B1:D4 1" and
// "B1:D1 B".
const before_quenches = embed "before_quenches/"

// Ann made "Ready" 8 by 6 after she hid at A1, A2 and A3, and Bo at A1, B2 and C3. At "Started"
// they hid at A1, A2 and A3 and at B2, C3 and D4, and she cut "A1:D4 A". Ann also has a seat at
// Mal's 8 by 6 "Backward", where he said "Good luck". That remark, that lake's name and his own all
// end in U+202E.
const before_upheavals = embed "before_upheavals/"

// Every scene numbers its keys from the start, so this one's would repeat those that were saved.
fn returning(name: Str) -> TestClient { signed_in(name).without_header("idempotency-key") }

fn lake_named(person: TestClient, name: Str) -> Text {
  lakes = person.send(Server.home.overview(0)).current
  lakes.first_where(lake => lake.setup.name == name)?.id else never
}

test "a game that was saved before there were quenches plays on without them"
    with scenarios, test_tabs {
  play_on(before_quenches, () => {
    (ann, bo) = (returning("ann"), returning("bo"))
    id = copy ann.send(Server.home.overview(0)).current[0].id
    game = game_seen_by(ann, id)
    expect game.crust.plates.map(plate => plate.name()) == ["A1–A4", "B1", "C1–D1"]
    expect game.cutter() == 0

    tab = ann.open_tab("/lakes/{id}")
    tab.type("Where to cut", "A1–A4 between 2 and 3")
    expect not tab.texts(css(".stage")).join("").lower_ascii().contains("quench")
    expect why_not_move(ann, id, "A1:A4 2 + A1:A2") == "You have no quench left at this lake."

    make_cuts([ann, bo], id, ["C1:D1 C"])
    expect game_seen_by(ann, id).outcome() == some(:won(1))
    expect seen_by(bo, bo.send(Server.rematch.play_again(id))).setup.quenches == 0
  })
}

test "whoever was ready before upheavals were counted stays so until a change, and its games play on"
    with scenarios {
  play_on(before_upheavals, () => {
    (ann, bo) = (returning("ann"), returning("bo"))
    id = lake_named(ann, "Ready")
    expect who_is_ready(ann, id) == ["ann", "bo"]
    if each(false, true) {
      change_to(ann, id, Setup { ..seen_by(ann, id).setup, pace: :steady })
      expect refusal(ann, Server.turns.start(id)) == bo_is_asked
    } else {
      ann.send(Server.turns.start(id))
    }

    started = lake_named(ann, "Started")
    make_cuts([ann, bo], started, ["B1:D4 1"])
    expect game_seen_by(ann, started).outcome() == some(:won(0))
  })
}

test "names and remarks that were saved with a direction override reorder nothing"
    with scenarios, test_tabs {
  play_on(before_upheavals, () => {
    (mal, ann) = (returning("mal"), returning("ann"))
    id = lake_named(ann, "Backward\u{202e}")
    mal.send(hide_at(id, "A1 H1 H2"))
    ann.send(hide_at(id, "B2 C3 H6"))
    mal.send(Server.turns.start(id))
    make_cuts([mal, ann], id, ["A1:H6 G", "A1:G6 F"])
    tab = ann.open_tab("/lakes/{id}")
    news = "A1–F6 sank. Mal lost A1. ann lost B2 and C3."
    expect tab.texts(css(".stage hgroup p")) == [news] and tab.texts(css(".moves li"))[0] == news
    expect tab.texts(css(".remarks p")) == ["Mal Good luck"]
      and tab.title() == "Your cut · Backward"
  })
}
