// Table talk, for bargains and bluffs. Players write it, and whoever can see the lake reads it.
import server/backend { Tx, User }
import server/store
import ../share/game { Seat }
import ./access
import ./account
import ./state { Remark, RemarkText, State }

const remarks_kept = 100

pub type Remarks = store.Table<(Text, Text), Remark>

// `seat` is none if its author has since left.
pub data ShownRemark { key id: Text, author: Text, seat: Seat?, text: Text }

export query remarks(_user: User, db: State, id: Text) -> List<ShownRemark> {
  lake = access.linked_lake(db, id)
  db.remarks.all().under(id).to_list().map((((_, remark_id), remark)) => ShownRemark {
    id: remark_id,
    author: account.name_of(db, remark.author_id),
    seat: lake.seat_of(remark.author_id),
    text: remark.text,
  })
}

export mutation say(edit db: State, edit tx: Tx, id: Text, text: RemarkText) {
  _ = access.joined_lake(db, tx.user_id, id)
  add(edit db.remarks, id, tx.new_id(), Remark { author_id: tx.user_id, text })
}

fn add(edit saved: Remarks, id: Str, remark_id: Str, remark: Remark) {
  keys = saved.all().under(id).keys()
  saved.insert((id, remark_id), remark)
  if keys.size >= remarks_kept { saved.remove(keys[0]) }
}

pub fn clear(edit saved: Remarks, id: Str) {
  // It adds no remark, and rewrites none.
  claim every key: (Text, Text) {
    saved.row(key) is none or identical(saved.row(key), (old saved).row(key))
  }

  for key in saved.all().under(id).keys() { saved.remove(key) }
}
