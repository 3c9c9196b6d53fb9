// The tests behind `State.rules`. Each is given a row as it was and as it is now, which are none
// before it's added and after it's removed.
import ./lake { Lake }

pub fn only_host_closes(was: Lake?, now: Lake?, user_id: Str) -> Bool {
  now is not none or (was?.host_id else user_id) == user_id
}

pub fn players_seat_themselves(was: Lake?, now: Lake?, user_id: Str) -> Bool {
  lake = now else return true
  lake.players.all(player => player.id == user_id or was?.has_player(player.id) == true)
}

pub fn only_host_unseats(was: Lake?, now: Lake?, user_id: Str) -> Bool {
  (some(earlier), some(lake)) = (was, now) else return true
  earlier.host_id == user_id
    or earlier.players.all(player => player.id == user_id or lake.has_player(player.id))
}
