// Changing a lake before its game starts.
import calls { Edit }
import server/backend { After, Tx, User }
import ../share/setup { Settings, Setup, UpheavalReasons }
import ./access
import ./lake { is_salamander, Lake }
import ./limits
import ./salamanders
import ./soundness
import ./state { State }

// Returns the settings as they were saved.
export mutation change(_user: User, id: Text, edited: Edit<Settings>) -> After<Request, Settings> {
  After(Request { id, edited, seed: salamanders.new_seed() })
}

pub data Request { id: Text, edited: Edit<Settings>, seed: u64 }

pub Request is backend.Change {
  fn save(self, user: User, edit db: State, edit tx: Tx) -> Settings {
    save_change(user, edit db, edit tx, @id, @edited, @seed)
  }
}

fn save_change(
  user: User,
  edit db: State,
  edit tx: Tx,
  id: Text,
  edited: Edit<Settings>,
  seed: u64,
) -> Settings {
  claim succeeds
    == ((old db).lakes.row(id) is some(was)
      and was.host_id == tx.user_id
      and was.game is none
      and asked_for(edited, was) is some(wanted)
      and ((wanted.width >= was.setup.width and wanted.height >= was.setup.height)
        or may_shrink_to(old db, id, was, user.id, wanted)))

  // The settings are saved as they were chosen. The rest of the lake stays as it was, except that
  // an upheaval is counted, and every guest is then asked again.
  claim if succeeds and (old db).lakes.row(id) is some(was) {
    Settings { name, width, height, pace } = result
    asked_for(edited, was) == result
      and db.lakes.row(id) is some(saved)
      and saved.setup == Setup { name, width, height, pace, quenches: was.setup.quenches }
      and if soundness.is_upheaval(was.setup, saved.setup) {
        asks_every_guest(Lake { ..was, setup: saved.setup }, saved)
      } else {
        identical(saved, Lake { ..was, setup: saved.setup })
      }
  }

  // No crystals move but those of its salamanders, and theirs only if it grows.
  claim every key: (Text, Text) {
    identical(db.hoards.row(key), (old db).hoards.row(key))
      or (key.0 == id
        and is_salamander(key.1)
        and (old db).lakes.row(id) is some(was)
        and db.lakes.row(id) is some(saved)
        and (saved.setup.width > was.setup.width or saved.setup.height > was.setup.height))
  }

  // Nobody's remarks or other lakes are touched, and a refusal alters nothing at all.
  claim identical(db, State { ..old db, lakes: db.lakes, hoards: db.hoards })
  claim db.lakes.differs_only_at(old db.lakes, id)
  claim if fails { identical(db, old db) }

  var lake = access.hosted_lake(db, tx.user_id, id)
  access.check_gathering(lake)
  settings = edited.over(lake.setup.settings())
  setup = lake.setup.changed_to(settings)
  if why_not_resize(db, user, id, lake, setup) is some(reason) {
    limits.refuse_unrecorded(edit tx, reason)
  }

  has_grown = setup.width > lake.setup.width or setup.height > lake.setup.height
  has_less_time = setup.pace.limit < lake.setup.pace.limit
  lake.setup = setup
  if has_grown or has_less_time {
    record_upheaval(edit lake, UpheavalReasons { has_grown, has_less_time })
  }

  if has_grown { salamanders.hide_afresh(edit db, id, lake, seed) }
  db.lakes.put(id, lake)
  settings
}

// Someone who hasn't answered since an earlier one is told of both.
fn record_upheaval(edit lake: Lake, reasons: UpheavalReasons) {
  claim asks_every_guest(old lake, lake)

  lake.upheavals += 1
  for player in lake.players {
    if player.id == lake.host_id or is_salamander(player.id) { continue }
    missed = lake.asked_again.get(player.id) else UpheavalReasons {}
    lake.asked_again[player.id] = UpheavalReasons {
      has_grown: missed.has_grown or reasons.has_grown,
      has_less_time: missed.has_less_time or reasons.has_less_time,
    }
  }
}

// Hidden crystals have to stay on the lake. This asks only whether a rival has hidden theirs, and
// never where, or the host could find them by trying one size after another.
fn why_not_resize(db: State, host: User, id: Str, lake: Lake, setup: Setup) -> Text? {
  if setup.width >= lake.setup.width and setup.height >= lake.setup.height { return none }
  if lake.players.any(player => player.id != host.id and access.has_hidden(db, id, player.id)) {
    return "The lake can't lose columns or rows while another player has hidden crystals on it. They would have to give up their seat, or be removed, first."
  }

  if not access.own_crystals(db, host, id).all(square => setup.whole().carries(square)) {
    return "Your own crystals wouldn't all be on that lake. Move them first."
  }

  none
}

// ## For the claims

// This is none if the form began from settings that have since changed.
fn asked_for(edited: Edit<Settings>, lake: Lake) -> Settings? {
  Setup { name, width, height, pace, quenches: _ } = lake.setup
  edited.over(Settings { name, width, height, pace }) catch _ { return none }
}

spec fn asks_every_guest(was: Lake, now: Lake) -> Bool {
  identical(now, Lake { ..was, upheavals: was.upheavals + 1, asked_again: now.asked_again })
    and every player_id: Text {
      is_guest =
        was.has_player(player_id) and player_id != was.host_id and not is_salamander(player_id)
      now.asked_again.has(player_id) == (is_guest or was.asked_again.has(player_id))
    }
}

spec fn may_shrink_to(db: State, id: Str, lake: Lake, host_id: Str, wanted: Settings) -> Bool {
  (every player in lake.players {
    player.id == host_id or db.hoards.row((id, player.id)) is none
  })
    and every square in soundness.hoard_of(db, id, host_id) {
      square.column < wanted.width and square.row < wanted.height
    }
}
