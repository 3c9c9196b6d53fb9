// The lakes where someone has a seat, and how their games have gone.
import fields
import server/backend { User }
import ../share/crust { Crust }
import ../share/game { Seat }
import ../share/setup { Setup }
import ./access
import ./lake { Lake }
import ./state { State }

// How a lake stands for one of its players.
pub type Stage = own_turn | must_hide | asked_again | playing | gathering | out | won | drawn | lost

pub data ListedLake { key id: Text, setup: Setup, crust: Crust, rivals: List<Text>, stage: Stage }

// The finished games that the user has played with one rival. A third player may have won some.
pub data Rivalry { id: Text, name: Text, games: Int = 0, own_wins: Int = 0, their_wins: Int = 0 }

pub Rivalry is fields.Fields

pub data Overview {
  current: List<ListedLake>,   // those that wait for the user come first
  finished: List<ListedLake>,  // the newest `limit` of them
  played: Int,
  won: Int,
  drawn: Int,
  rivalries: List<Rivalry>,
}

export query overview(user: User, db: State, limit: Size) -> Overview {
  lakes = access.own_lakes(db, user.id)
  summed_up(user.id, lakes, lakes.map(((id, _)) => access.has_hidden(db, id, user.id)), limit)
}

// `has_hidden` says, for each lake, whether the user has hidden their crystals there.
fn summed_up(user_id: Str, lakes: [(Text, Lake)], has_hidden: [Bool], limit: Size) -> Overview {
  var current = List<ListedLake>(), finished = List<ListedLake>(), rivalries = Map<Text, Rivalry>()
  for i, (id, lake) in lakes {
    seat = access.own_seat(lake, user_id)
    if lake.game?.is_over() == true {
      finished.push(listed(id, lake, seat, has_hidden[i]))
      count_game(edit rivalries, lake, seat)
    } else {
      current.push(listed(id, lake, seat, has_hidden[i]))
    }
  }

  Overview {
    current: current.sorted_by(lake => Int(lake.stage)),
    finished: finished[..min(limit, finished.size)],
    played: finished.size,
    won: finished.count(lake => lake.stage is :won),
    drawn: finished.count(lake => lake.stage is :drawn),
    rivalries: rivalries.values().sorted_by(rivalry => -rivalry.games),
  }
}

fn listed(id: Str, lake: Lake, seat: Seat, has_hidden: Bool) -> ListedLake {
  own_id = lake.players[seat].id
  ListedLake {
    id,
    setup: lake.setup,
    crust: lake.game?.crust else Crust { plates: [lake.setup.whole()] },
    rivals: lake.players.filter(player => player.id != own_id).map(player => player.name),
    stage: stage(lake, seat, has_hidden),
  }
}

fn stage(lake: Lake, seat: Seat, has_hidden: Bool) -> Stage {
  game = lake.game else {
    if not has_hidden { return :must_hide }
    return if lake.asked_again.has(lake.players[seat].id) { :asked_again } else { :gathering }
  }

  match game.outcome() {
    some(:won(winner)) if winner == seat => :won
    some(:drawn(seats)) if seats.has(seat) => :drawn
    some(_) => :lost
    none if game.cutter() == seat => :own_turn
    none => if game.order.has(seat) { :playing } else { :out }
  }
}

fn count_game(edit rivalries: Map<Text, Rivalry>, lake: Lake, own_seat: Seat) {
  outcome = lake.game?.outcome()
  for seat, rival in lake.players {
    if seat == own_seat { continue }
    edit rivalry = rivalries.get_or_insert(rival.id, Rivalry { id: rival.id, name: rival.name })
    rivalry.games += 1
    if outcome == some(:won(own_seat)) { rivalry.own_wins += 1 }
    if outcome == some(:won(seat)) { rivalry.their_wins += 1 }
  }
}
