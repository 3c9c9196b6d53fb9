// The lakes where someone has a seat, and how their games have gone.
import fields
import server/backend { User }
import ../share/crust { Crust }
import ../share/game { Seat }
import ../share/setup { Setup }
import ./access
import ./lake { Lake }
import ./readiness { Readiness }
import ./state { State }

// How a lake stands for one of its players.
pub type Stage = own_turn | must_hide | asked_again | playing | gathering | out | won | drawn | lost

pub data ListedLake { key id: Text, setup: Setup, crust: Crust, rivals: List<Text>, stage: Stage }

// The finished games that the user has played with one rival. A third player may have won some.
pub data Rivalry { id: Text, name: Text, games: Int = 0, own_wins: Int = 0, their_wins: Int = 0 }

pub Rivalry is fields.Fields

pub data Overview {
  current: List<ListedLake>,   // those that wait for the user come first
  finished: List<ListedLake>,  // the newest `limit` of them
  played: Int,
  won: Int,
  drawn: Int,
  rivalries: List<Rivalry>,
}

export query overview(user: User, db: State, limit: Size) -> Overview {
  lakes = access.own_lakes(db, user.id)
  listing =
    lakes.map(((id, lake)) => listed(id, lake, user.id, readiness.of(db, id, lake, user.id)))
  summed_up(listing, rivalries_of(user.id, lakes), limit)
}

fn summed_up(
  take listing: List<ListedLake>,
  take rivalries: List<Rivalry>,
  limit: Size,
) -> Overview {
  var current = List<ListedLake>(), finished = List<ListedLake>()
  for lake in take listing {
    if lake.stage is :won | :drawn | :lost { finished.push(lake) } else { current.push(lake) }
  }

  Overview {
    current: current.sorted_by(lake => Int(lake.stage)),
    finished: finished[..min(limit, finished.size)],
    played: finished.size,
    won: finished.count(lake => lake.stage is :won),
    drawn: finished.count(lake => lake.stage is :drawn),
    rivalries,
  }
}

fn listed(id: Str, lake: Lake, own_id: Str, own_readiness: Readiness) -> ListedLake {
  ListedLake {
    id,
    setup: lake.setup,
    crust: lake.game?.crust else Crust { plates: [lake.setup.whole()] },
    rivals: lake.players.filter(player => player.id != own_id).map(player => player.name),
    stage: stage(lake, access.own_seat(lake, own_id), own_readiness),
  }
}

fn stage(lake: Lake, seat: Seat, own_readiness: Readiness) -> Stage {
  game = lake.game else return match own_readiness {
    :must_hide => :must_hide
    :asked_again(_) => :asked_again
    :ready => :gathering
  }

  match game.outcome() {
    some(:won(winner)) if winner == seat => :won
    some(:drawn(seats)) if seats.has(seat) => :drawn
    some(_) => :lost
    none if game.cutter() == seat => :own_turn
    none => if game.order.has(seat) { :playing } else { :out }
  }
}

// Those with the most games come first.
fn rivalries_of(user_id: Str, lakes: [(Text, Lake)]) -> List<Rivalry> {
  var rivalries = Map<Text, Rivalry>()
  for (_, lake) in lakes {
    if lake.game?.is_over() == true {
      count_game(edit rivalries, lake, access.own_seat(lake, user_id))
    }
  }

  rivalries.values().sorted_by(rivalry => -rivalry.games)
}

fn count_game(edit rivalries: Map<Text, Rivalry>, lake: Lake, own_seat: Seat) {
  outcome = lake.game?.outcome()
  for seat, rival in lake.players {
    if seat == own_seat { continue }
    edit rivalry = rivalries.get_or_insert(rival.id, Rivalry { id: rival.id, name: rival.name })
    rivalry.games += 1
    if outcome == some(:won(own_seat)) { rivalry.own_wins += 1 }
    if outcome == some(:won(seat)) { rivalry.their_wins += 1 }
  }
}
