// What one person sees of a lake.
import server/backend { User }
import ../share/game { Seat }
import ../share/setup { Setup }
import ./access
import ./state { State }

pub data ShownPlayer { key id: Text, seat: Seat, name: Text }

pub data ShownLake {
  id: Text,
  setup: Setup,
  players: List<ShownPlayer>,  // by seat
  own_seat: Seat?,             // none for someone who is watching
  is_host: Bool,
}

export query show(user: User, db: State, id: Text) -> ShownLake {
  lake = access.linked_lake(db, id)
  players = List.filled_by(lake.players.size, seat => {
    player = lake.players[seat]
    ShownPlayer { id: player.id, seat, name: player.name }
  })

  ShownLake {
    id,
    setup: lake.setup,
    players,
    own_seat: lake.seat_of(user.id),
    is_host: access.is_host(lake, user.id),
  }
}
