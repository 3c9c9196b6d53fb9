import tasks
import test_tabs
import server/scenarios { kill, start, stored_rows, wait }
import ../share/game { game_after }
import ./account { joined, signed_in }
import ./home
import ./lake { Lake, Player }
import ./lobby
import ./main { play }
import ./rematch
import ./scenes { etna, game_with, hide_at, lake_with, make_cuts, race, refusal, seen_by, won_game }
import ./talk
import ./turns

const hosts_too_many =
  "You host 20 unfinished lakes, and the limit is 20. To open another, close or finish 1 of them."

const opened_too_many = "You've opened 100 lakes in the last 24 hours, which is the limit. Wait until the first of those is a day old, or close one that hasn't started."

const changed_too_much = "You've made 10,000 changes in the last 24 hours, which is the limit. You can make more once the first of those is a day old."

test "a member hosts at most 20 unfinished lakes, started or not" with scenarios {
  play(() => {
    (ann, bo, open) = (joined("ann"), joined("bo"), Server.lobby.open(etna))
    started = List.filled_by(5, _ => game_with([ann, bo], ["A1 A2 A3", "B2 C3 D4"]))
    gathering = List.filled_by(15, _ => lake_with([ann]))
    saved = stored_rows()
    expect refusal(ann, open) == hosts_too_many and stored_rows() == saved
    expect ann.send(Server.home.overview(0)).current.size == 20
    expect seen_by(ann, lake_with([bo, ann])).own_seat == 1

    ann.send(Server.lobby.close(gathering[0]))
    _ = ann.send(open)
    expect refusal(ann, open) == hosts_too_many

    make_cuts([ann, bo], started[0], ["A1:D4 A", "B1:D4 1"])
    _ = ann.send(open)
    expect refusal(ann, open) == hosts_too_many
  })
}

test "two devices that ask for the last lake at once get one between them" with scenarios {
  play(() => {
    (ann, phone, open) = (joined("ann"), signed_in("ann"), Server.lobby.open(etna))
    for _ in 0..19 { _ = lake_with([ann]) }
    replies = race((ann, open), (phone, open))
    expect replies.count(reply => reply.status() == 200) == 1
    expect replies.count(reply => reply.contains(hosts_too_many)) == 1
    expect ann.send(Server.home.overview(0)).current.size == 20
  })
}

// A scene begins just after 09:00.
test "a member opens at most 100 lakes in any 24 hours, besides those they close" with scenarios {
  set_time_limit(5m)
  play(() => {
    (ann, bo, open) = (joined("ann"), joined("bo"), Server.lobby.open(etna))
    nine = Clock.now()
    first = won_game(ann, bo)
    wait(1h)
    for _ in 0..99 {
      ann.send(Server.lobby.close(ann.send(open)))
      _ = won_game(ann, bo)
      wait(6m)
    }

    kill()
    start([])
    wait(nine + 24h - 1m - Clock.now())
    expect refusal(ann, open) == opened_too_many
    expect refusal(ann, Server.rematch.play_again(first)) == opened_too_many
    _ = lake_with([bo, ann])

    wait(2m)
    answers = tasks.map_index(2, _ => refusal(ann, open))
    expect answers.sorted() == ["It wasn't refused.", opened_too_many]
    expect ann.send(Server.home.overview(0)).played == 100
  })
}

test "a rematch that one player can't host is left for another" with scenarios, test_tabs {
  play(() => {
    (ann, bo, cy) = (joined("ann"), joined("bo"), joined("cy"))
    id = game_with([ann, bo, cy], ["A1 A2 A3", "B2 C3 D4", "B2 C3 D4"])
    make_cuts([ann, bo, cy], id, ["A1:D4 A", "B1:D4 1", "B1:D1 B"])
    for _ in 0..20 { _ = lake_with([ann]) }
    tab = ann.open_tab("/lakes/{id}")
    tab.click("Play again")
    expect tab.screen().contains(hosts_too_many) and seen_by(bo, id).rematch_host is none

    next_id = bo.send(Server.rematch.play_again(id))
    wait(2s)
    tab.click("Play again")
    expect tab.address() == "/lakes/{next_id}"
    expect seen_by(cy, next_id).players.map(player => player.name) == ["bo", "ann"]

    tab.visit("/new")
    tab.click("Open the lake")
    expect tab.is_visible(hosts_too_many)
  })
}

// A store in which Ann has opened some lakes, with no date if that was before there were limits.
pub fn hosting(count: Int, opened_at: Moment?, is_finished: Bool = false) -> State {
  var db = State {}
  game = if is_finished {
    some(game_after(["A1 A2 A3", "B2 C3 D4"], ["A1:D4 A", "B1:D4 1"]))
  } else {
    none
  }

  players = ["ann", "bo"].map(id => Player { id, name: id })
  for i in 0..count {
    db.lakes.put("{i}", Lake { setup: etna, host_id: "ann", players, game, opened_at })
  }

  db
}

const epoch = Moment.epoch()

test "lakes from before the limits count toward the 20, but not the 100" {
  expect why_not_open(hosting(150, none, is_finished: true), "ann", epoch) is none
  expect why_not_open(hosting(150, none), "ann", epoch)
    == "You host 150 unfinished lakes, and the limit is 20. To open another, close or finish 131 of them."
}

test "a lake counts for just 24 hours, and only against its host" {
  db = hosting(100, epoch, is_finished: true)
  expect why_not_open(db, "ann", epoch + each(-1h, 0s, 24h - 1ms)) == opened_too_many
  expect why_not_open(db, "ann", epoch + 24h) is none
  expect why_not_open(db, each("an", "anna", "bo"), epoch) is none
}

test "someone who has met both limits is told of both" {
  var db = hosting(100, epoch, is_finished: true)
  for i in 0..20 {
    _ = db.lakes.update("{i}", lake => { lake.game = none })
  }

  expect why_not_open(db, "ann", epoch) == "{hosts_too_many} {opened_too_many}"
}

type Hours = Int where 0 <= it <= 25

test "a member's count is of just their own changes in the last 24 hours" (
  steps: List<(Bool, Hours)>,
) {
  var changes: Changes = store.Table(), made = List<(Text, Moment)>(), now = epoch
  for (is_ann, hours) in steps {
    member_id: Text = if is_ann { "ann" } else { "anna" }
    now += 1h * hours
    count_change(edit changes, member_id, now)
    made.push((member_id, now))
    expect changes.count_under(member_id)
      == made.count(((id, time)) => id == member_id and now - time < 24h)
  }
}

test "after 10,000 changes a member can only look, while the clock cuts for them"
    with scenarios, test_tabs {
  set_time_limit(10m)
  play(() => {
    (ann, bo) = (joined("ann"), joined("bo"))
    id = lake_with([ann, bo])  // This is Ann's first change.
    wait(1h)
    for person in [copy bo, copy ann] { person.send(hide_at(id, "A1 A4 D4")) }
    for _ in 2..9_999 { ann.send(hide_at(id, "A1 A4 D4")) }
    ann.send(Server.turns.start(id))

    tab = signed_in("ann").open_tab("/lakes/{id}")
    tab.click("Step away")
    expect tab.screen().contains(changed_too_much)
    wait(121s)
    expect tab.is_visible("The lake cut A1–D4 between B and C for ann.")
    tab.close()
    make_cuts([ann, bo], id, ["A1:B4 1"])

    kill()
    start([])
    expect refusal(ann, Server.talk.say(id, "Hello?")) == changed_too_much
    wait(23h)
    ann.send(Server.talk.say(id, "I'm back."))
    expect refusal(ann, Server.talk.say(id, "Hello?")) == changed_too_much
  })
}

test "a refusal that quotes someone's name isn't kept" with scenarios {
  play(() => {
    ann = joined("ann")
    id = lake_with([ann, joined("bo")])
    saved = stored_rows()
    expect refusal(ann, Server.turns.start(id)) == "ann hasn't hidden their crystals yet."
    expect stored_rows() == saved
  })
}
