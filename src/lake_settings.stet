// Changing a lake before its game starts.
import calls { Edit }
import server/backend { Tx, User }
import ../share/setup { Settings, Setup }
import ./access
import ./lake { Lake }
import ./limits
import ./state { State }

// Returns the settings as they were saved.
export mutation change(
  user: User,
  edit db: State,
  edit tx: Tx,
  id: Text,
  edited: Edit<Settings>,
) -> Settings {
  var lake = access.hosted_lake(db, tx.user_id, id)
  access.check_gathering(lake)
  settings = edited.over(lake.setup.settings())
  setup = lake.setup.changed_to(settings)
  if why_not_resize(db, user, id, lake, setup) is some(reason) {
    limits.refuse_unrecorded(edit tx, reason)
  }

  lake.setup = setup
  db.lakes.put(id, lake)
  settings
}

// Hidden crystals have to stay on the lake. This asks only whether a rival has hidden theirs, and
// never where, or the host could find them by trying one size after another.
fn why_not_resize(db: State, host: User, id: Str, lake: Lake, setup: Setup) -> Text? {
  if setup.width >= lake.setup.width and setup.height >= lake.setup.height { return none }
  if lake.players.any(player => player.id != host.id and access.is_ready(db, id, player.id)) {
    return "The lake can't lose columns or rows while another player has hidden crystals on it. They would have to give up their seat, or be removed, first."
  }

  if not access.own_crystals(db, host, id).all(square => setup.whole().carries(square)) {
    return "Your own crystals wouldn't all be on that lake. Move them first."
  }

  none
}
