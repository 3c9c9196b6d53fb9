// Whether a player is ready for the game to start.
//
// Hiding their crystals makes them ready. An upheaval is a change of settings that enlarges the
// lake or shortens its time. After one, each guest is asked again, and isn't ready until they hide
// again, on the same squares or others. A guest is any player but the host and the salamanders.
import ../share/setup { UpheavalReasons }
import ./access
import ./lake { Lake }
import ./soundness
import ./state { State }

pub type Readiness = must_hide | asked_again(UpheavalReasons) | ready

// An upheaval lists every guest in `lake.asked_again`, but one who hasn't hidden only has to hide.
pub fn of(db: State, id: Str, lake: Lake, player_id: Str) -> Readiness {
  claim (result is :ready) == soundness.is_ready(db, id, lake, player_id)

  if not access.has_hidden(db, id, player_id) { return :must_hide }
  if lake.asked_again.get(player_id) is some(reasons) { :asked_again(reasons) } else { :ready }
}
