// Table talk, for bargains and bluffs. Players write it, and whoever can see the lake reads it.
import server/backend { Tx, User }
import ../share/game { Seat }
import ./access
import ./account
import ./state { Remark, RemarkText, State }

const remarks_kept = 100

// `seat` is none if its author has since left.
pub data ShownRemark { key id: Text, author: Text, seat: Seat?, text: Text }

export query remarks(_user: User, db: State, id: Text) -> List<ShownRemark> {
  lake = access.linked_lake(db, id)
  db.remarks.all().under(id).to_list().map((((_, remark_id), remark)) => ShownRemark {
    id: remark_id,
    author: account.name_of(db, remark.author_id),
    seat: lake.seat_of(remark.author_id),
    text: remark.text,
  })
}

export mutation say(edit db: State, edit tx: Tx, id: Text, text: RemarkText) {
  _ = access.joined_lake(db, tx.user_id, id)
  keys = db.remarks.all().under(id).keys()
  if keys.size >= remarks_kept { db.remarks.remove(keys[0]) }
  db.remarks.insert((id, tx.new_id()), Remark { author_id: tx.user_id, text })
}
