import random
import server/scenarios { anonymous, kill, wait }
import server/two_worlds
import ../share/game { Crystal, crystals_at, expect_as_modeled, random_turn }
import ../share/plate { squares }
import ../share/setup { Setup }
import ./account { joined, signed_in }
import ./crystals
import ./lobby
import ./main { play }
import ./people { invited }
import ./scenes {
  cut_along, etna, game_seen_by, game_with, hide_at, lake_with, make_cuts, make_every_call, race,
  refusal, seen_by,
}
import ./turns

test "only the host starts, once there's a rival and everyone has hidden their crystals"
    with scenarios {
  play(() => {
    (ann, bo) = (joined("ann"), joined("bo"))
    id = lake_with([ann])
    ann.send(hide_at(id, "A1 A2 A3"))
    expect refusal(ann, Server.turns.start(id)) == "A game needs at least two players."
    bo.send(Server.lobby.join(id))
    expect refusal(ann, Server.turns.start(id)) == "bo hasn't hidden their crystals yet."
    bo.send(hide_at(id, "A1 A2 A3"))
    expect refusal(bo, Server.turns.start(id)) == "Only the host can do that."
    expect refusal(ann, cut_along(id, 0, "A1:D4 A")) == "The game hasn't started yet."
    ann.send(Server.turns.start(id))
  })
}

test "once a game has started, its players and their crystals are fixed" with scenarios {
  play(() => {
    (ann, bo) = (joined("ann"), joined("bo"))
    id = game_with([ann, bo], ["A1 A2 A3", "B1 C1 D1"])
    refusals = [
      refusal(bo, hide_at(id, "A1 A2 A3")),
      refusal(bo, Server.lobby.leave(id)),
      refusal(joined("cy"), Server.lobby.join(id)),
      refusal(ann, Server.lobby.remove_player(id, seen_by(ann, id).players[1].id)),
      refusal(ann, Server.lobby.close(id)),
      refusal(ann, Server.turns.start(id)),
    ]
    for message in refusals { expect message == "The game has already started." }
  })
}

test "a game is played to its end, through mistakes and a restart" with scenarios {
  play(() => {
    (ann, bo, cy) = (joined("ann"), joined("bo"), joined("cy"))
    id = game_with([ann, bo], ["A1 A2 D4", "B1 C3 D4"])
    expect refusal(bo, cut_along(id, 0, "A1:D4 A")) == "It isn't your turn."
    expect refusal(cy, cut_along(id, 0, "A1:D4 A")) == "You don't have a seat at this lake."
    ann.send(cut_along(id, 0, "A1:D4 A"))
    expect refusal(bo, cut_along(id, 1, "A1:D4 1")) == "That plate isn't on the lake any more."

    kill()
    scenarios.start([])
    bo.send(cut_along(id, 1, "B1:D4 1"))
    expect game_seen_by(cy, id).exposed() == crystals_at(["D4", "C3 D4"])

    make_cuts([ann, bo], id, ["B1:D1 B", "C1:D1 C"])
    expect game_seen_by(cy, id).outcome() == some(:won(1))
    expect refusal(bo, cut_along(id, 4, "A1:A4 1")) == "The game is over."
  })
}

// The first guest hides crystals and leaves, so that the seats shift. Everyone also has crystals at
// another lake, which mustn't get into this game.
test "random games on the server go as the plain model says" (seed: u32) with scenarios {
  set_time_limit(5m)
  play(() => {
    var rng = random.new(seed)
    people = ["ann", "bo", "cy", "di"][..rng.between(2, 4)].map(name => joined(name))
    _ = game_with(people, people.map(_ => "A1 A2 A3"))

    setup = Setup {
      ..etna,
      width: rng.between(4, 5),
      height: rng.between(4, 5),
      pace: :quick,
      quenches: rng.between(0, 3),
    }

    (id, leaver) = (people[0].send(Server.lobby.open(setup)), joined("ed"))
    leaver.send(Server.lobby.join(id))
    leaver.send(hide_at(id, "B1 C1 D1"))
    var hidden = List<Crystal>()
    for seat, person in people {
      chosen = rng.sample(setup.whole().squares(), 3)
      hidden += chosen.map(square => Crystal { seat, square })
      person.send(Server.lobby.join(id))
      person.send(Server.crystals.hide(id, chosen))
    }

    leaver.send(Server.lobby.leave(id))
    people[0].send(Server.turns.start(id))
    var game = game_seen_by(leaver, id)
    while game.cutter() is some(seat) {
      cuts_seen = game.all_turns().size
      if rng.below(5) == 0 {
        wait(31s)
      } else {
        turn = random_turn(edit rng, game, seat)
        people[seat].send(Server.turns.cut(id, cuts_seen, turn.cut, turn.quench))
      }

      game = game_seen_by(leaver, id)
      expect game.all_turns().size > cuts_seen
    }

    expect_as_modeled(game, setup.whole(), setup.quenches, hidden)
  })
}

test "crystals that are moved as the game starts are either played with or refused" with scenarios {
  play(() => {
    (ann, bo) = (joined("ann"), joined("bo"))
    id = lake_with([ann, bo])
    ann.send(hide_at(id, "A1 A2 A3"))
    bo.send(hide_at(id, "B2 C2 D2"))
    [moving, starting] =
      race((bo, hide_at(id, "B3 C3 D3")), (ann, Server.turns.start(id))) else never
    has_moved = moving.status() == 200
    expect starting.status() == 200
    expect has_moved or moving.contains("The game has already started.")
    make_cuts([ann, bo], id, ["A1:D4 A", "B1:D4 1"])
    expect game_seen_by(ann, id).exposed().map(crystal => crystal.square)
      == squares(if has_moved { "B3 C3 D3" } else { "B2 C2 D2" })
  })
}

test "two devices that cut at once don't spend both of a player's turns" with scenarios {
  play(() => {
    (ann, bo) = (joined("ann"), joined("bo"))
    id = game_with([ann, bo], ["A1 A2 A3", "A1 A2 A4"])
    make_cuts([ann, bo], id, ["A1:D4 A"])
    replies = race((bo, cut_along(id, 1, "B1:D4 1")), (bo, cut_along(id, 1, "A1:A4 2")))
    expect replies.count(reply => reply.status() == 200) == 1
    expect game_seen_by(ann, id).all_turns().size == 2
  })
}

test "a cut is made once, and sinks one plate, even if the server or its disk fails"
    with scenarios {
  play(() => {
    (ann, bo) = (joined("ann"), joined("bo"))
    id = game_with([ann, bo], ["A1 A2 D4", "B1 C3 D4"])
    make_cuts([ann, bo], id, ["A1:D4 A"])
    same_call = bo.with_header("idempotency-key", "last-cut")
    _ = simulate(() => same_call.post_call(cut_along(id, 1, "B1:D4 1")))
    same_call.send(cut_along(id, 1, "B1:D4 1"))
    game = game_seen_by(ann, id)
    expect game.all_turns().size == 2 and game.rounds.size == 1
  })
}

// Ann loses D4 in both runs, and wins with her other crystals on different plates.
test "crystals that never sink stay secret, even after the game" with scenarios {
  set_time_limit(5m)
  two_worlds.run(play, worlds => {
    (ann, bo, admin) = (joined("ann"), invited("bo").0, signed_in("admin"))
    id = lake_with([bo, ann])
    _ = worlds.secretly_either(
      owner: ann,
      outsiders: [bo, admin, anonymous()],
      () => ann.post_call(hide_at(id, "D4 B1 C1")),
      () => ann.post_call(hide_at(id, "C1 D1 D4")),
    )

    bo.send(hide_at(id, "A1 A2 D4"))
    bo.send(Server.turns.start(id))
    make_cuts([bo, ann], id, ["A1:D4 A", "B1:D4 1", "B1:D1 B", "C1:D1 C"])
    expect game_seen_by(admin, id).outcome() == some(:won(1))
    make_every_call(bo, admin)
  })
}

// Any export in turns.stet could call `cut` on a copy of the store, and say what sank. So put a new
// one in another file, where the compiler stops that, and don't add it to this list.
test "turns.stet serves only the calls that secrecy.stet covers" with scenarios {
  play(() => {
    paths = scenarios.served_routes().map(((_, path)) => path)
    expect paths.filter(path => path.starts_with("/_calls/turns/"))
      == ["/_calls/turns/start", "/_calls/turns/cut"]
  })
}
