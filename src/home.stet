// The lakes that someone has a seat at.
import server/backend { User }
import ../share/setup { Setup }
import ./access
import ./state { State }

pub data ListedLake { key id: Text, setup: Setup }

export query my_lakes(user: User, db: State) -> List<ListedLake> {
  access.own_lakes(db, user.id).map(((id, lake)) => ListedLake { id, setup: lake.setup })
}
