// How much one member may store.
import calls
import server/backend { Tx }
import server/store
import ./state { State }

// ## Lakes
// A closed lake has no row, so it counts toward neither limit.

const max_unfinished = 20
const max_recent = 100

pub fn unfinished_lakes(db: State, host_id: Str) -> Int {
  db.lakes.count_by(it => it.unfinished_host, host_id)
}

// How many they've opened in the last 24 hours.
pub fn recent_lakes(db: State, host_id: Str, now: Moment) -> Int {
  db.lakes.all_by(it => it.opening).under(host_id).after((host_id, now - 24h)).count()
}

// If both limits are met, this names both, since the remedy for one may not do for the other.
pub fn why_not_open(db: State, host_id: Str, now: Moment) -> Text? {
  var reasons = List<Text>()
  unfinished = unfinished_lakes(db, host_id)
  if unfinished >= max_unfinished {
    reasons.push("You host {unfinished} unfinished lakes, and the limit is {max_unfinished}.")
    reasons.push("To open another, close or finish {unfinished - max_unfinished + 1} of them.")
  }

  if recent_lakes(db, host_id, now) >= max_recent {
    reasons.push("You've opened {max_recent} lakes in the last 24 hours, which is the limit.")
    reasons.push("Wait until the first of those is a day old, or close one that hasn't started.")
  }

  if reasons.is_empty() { none } else { reasons.join(" ") }
}

// ## Changes

pub const max_changes = 10_000

// A row for each change, by member and time. The number tells apart those of one millisecond.
pub type Changes = store.Table<(Text, Moment, Int), ()>

// Afterward, the member's rows are just their changes of the last 24 hours.
pub fn count_change(edit changes: Changes, member_id: Str, now: Moment) {
  for key in changes.all().under(member_id).through((member_id, now - 24h)).keys() {
    changes.remove(key)
  }

  changes.insert((member_id, now, changes.count_under((member_id, now))), ())
}

// The server library keeps up to 10,000 of a member's refusals for ten minutes, to answer repeats.
// Long ones would take a member over their 20 MB, so this leaves no such record.
pub fn refuse_unrecorded(edit tx: Tx, reason: Text) {
  tx.rollback()
  fail calls.invalid(reason)
}
