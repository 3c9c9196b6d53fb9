// What one person sees of a lake.
import server/backend { User }
import ../share/game { Game, Seat }
import ../share/plate { Square }
import ../share/setup { Setup, UpheavalReasons }
import ./access
import ./account
import ./lake { is_salamander }
import ./readiness
import ./soundness
import ./state { State }

pub data ShownPlayer {
  key id: Text,
  seat: Seat,
  name: Text,
  has_hidden: Bool,
  is_ready: Bool,
  is_away: Bool,
  is_salamander: Bool,
}

pub data RemovedPerson { key id: Text, name: Text }

pub data ShownLake {
  id: Text,
  setup: Setup,
  upheavals: Size,             // how many it has had
  players: List<ShownPlayer>,  // by seat
  game: Game?,
  deadline: Moment?,  // none unless a person is being waited for
  own_seat: Seat?,    // none for someone who is watching
  own_crystals: List<Square>,
  asked_again: UpheavalReasons?,  // why the viewer, who has hidden, is no longer ready
  is_host: Bool,
  is_removed: Bool,
  removed: List<RemovedPerson>,  // empty except for the host, before the game
  rematch_host: Text?,
}

export query show(user: User, db: State, id: Text) -> ShownLake {
  // Whoever has the link gets the saved game, with each player in their seat, and their own
  // crystals.
  claim succeeds == (db.lakes.row(id) is not none)
  claim if succeeds and db.lakes.row(id) is some(saved) {
    result.game == saved.game
      and result.players.size == saved.players.size
      and (every seat, shown in result.players {
        shown.seat == seat and shown.name == saved.players[seat].name
      })
      and result.own_seat == saved.seat_of(user.id)
      and result.own_crystals == soundness.hoard_of(db, id, user.id)
  }

  // The count that a page sends back goes with the settings that it shows.
  claim if succeeds and db.lakes.row(id) is some(saved) {
    result.setup == saved.setup and result.upheavals == saved.upheavals
  }

  // Nobody but the host learns who was removed, and nobody at all once the game has started.
  claim if succeeds and db.lakes.row(id) is some(saved) {
    result.removed.is_empty() or (saved.host_id == user.id and saved.game is none)
  }

  lake = access.linked_lake(db, id)
  players = List.filled_by(lake.players.size, seat => {
    player = lake.players[seat]
    standing = readiness.of(db, id, lake, player.id)
    ShownPlayer {
      id: player.id,
      seat,
      name: player.name,
      has_hidden: standing is not :must_hide,
      is_ready: standing is :ready,
      is_away: player.is_away,
      is_salamander: is_salamander(player.id),
    }
  })

  ShownLake {
    id,
    setup: lake.setup,
    upheavals: lake.upheavals,
    players,
    game: lake.game,
    deadline: if lake.cutter()?.is_waited_for() == true { lake.deadline() } else { none },
    own_seat: lake.seat_of(user.id),
    own_crystals: access.own_crystals(db, user, id),
    asked_again: match readiness.of(db, id, lake, user.id) {
      :asked_again(reasons) => some(reasons)
      :must_hide | :ready => none
    },
    is_host: access.is_host(lake, user.id),
    is_removed: access.is_removed(lake, user.id),
    removed: access.removed_ids(lake, user.id)
      .map(removed_id => RemovedPerson { id: removed_id, name: account.name_of(db, removed_id) }),
    rematch_host: access.rematch(db, lake, user.id)?.players.first()?.name,
  }
}
