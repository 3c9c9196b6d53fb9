// Who may see and do what. Queries and mutations get their rows from these functions, and don't
// test the user themselves.
import server/backend { User }
import ./lake { Lake }
import ./state { State }

// The lakes where the user has a seat, with their ids, newest first.
pub fn own_lakes(db: State, user: User) -> List<(Text, Lake)> {
  db.lakes.all_with_key(it => it.player, user.id).reversed().to_list()
}
