// Changing a lake before its game starts.
import calls { Edit }
import server/backend { Tx, User }
import ../share/setup { Settings, Setup }
import ./access
import ./lake { Lake }
import ./limits
import ./soundness
import ./state { State }

// Returns the settings as they were saved.
export mutation change(
  user: User,
  edit db: State,
  edit tx: Tx,
  id: Text,
  edited: Edit<Settings>,
) -> Settings {
  claim succeeds
    == ((old db).lakes.row(id) is some(was)
      and was.host_id == tx.user_id
      and was.game is none
      and asked_for(edited, was) is some(wanted)
      and ((wanted.width >= was.setup.width and wanted.height >= was.setup.height)
        or may_shrink_to(old db, id, was, user.id, wanted)))

  // The settings are saved as they were chosen, and the rest of the lake stays as it was.
  claim if succeeds and (old db).lakes.row(id) is some(was) {
    Settings { name, width, height, pace } = result
    asked_for(edited, was) == result
      and db.lakes.row(id) is some(saved)
      and saved.setup == Setup { name, width, height, pace, quenches: was.setup.quenches }
      and identical(saved, Lake { ..was, setup: saved.setup })
  }

  // Nobody's crystals, remarks or other lakes are touched, and a refusal alters nothing at all.
  claim identical(db, State { ..old db, lakes: db.lakes })
  claim db.lakes.differs_only_at(old db.lakes, id)
  claim if fails { identical(db, old db) }

  var lake = access.hosted_lake(db, tx.user_id, id)
  access.check_gathering(lake)
  settings = edited.over(lake.setup.settings())
  setup = lake.setup.changed_to(settings)
  if why_not_resize(db, user, id, lake, setup) is some(reason) {
    limits.refuse_unrecorded(edit tx, reason)
  }

  lake.setup = setup
  db.lakes.put(id, lake)
  settings
}

// Hidden crystals have to stay on the lake. This asks only whether a rival has hidden theirs, and
// never where, or the host could find them by trying one size after another.
fn why_not_resize(db: State, host: User, id: Str, lake: Lake, setup: Setup) -> Text? {
  if setup.width >= lake.setup.width and setup.height >= lake.setup.height { return none }
  if lake.players.any(player => player.id != host.id and access.is_ready(db, id, player.id)) {
    return "The lake can't lose columns or rows while another player has hidden crystals on it. They would have to give up their seat, or be removed, first."
  }

  if not access.own_crystals(db, host, id).all(square => setup.whole().carries(square)) {
    return "Your own crystals wouldn't all be on that lake. Move them first."
  }

  none
}

// ## For the claims

// This is none if the form began from settings that have since changed.
fn asked_for(edited: Edit<Settings>, lake: Lake) -> Settings? {
  Setup { name, width, height, pace, quenches: _ } = lake.setup
  edited.over(Settings { name, width, height, pace }) catch _ { return none }
}

spec fn may_shrink_to(db: State, id: Str, lake: Lake, host_id: Str, wanted: Settings) -> Bool {
  (every player in lake.players {
    player.id == host_id or db.hoards.row((id, player.id)) is none
  })
    and every square in soundness.hoard_of(db, id, host_id) {
      square.column < wanted.width and square.row < wanted.height
    }
}
