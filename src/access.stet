// Who may see and do what. Queries and mutations get their rows from these functions, and don't
// test the user themselves.
import server/backend { User }
import ./party { Party }
import ./state { State }

// Returns the user's parties with their ids, newest first.
pub fn own_parties(db: State, user: User) -> List<(Text, Party)> {
  db.parties.all_with_key(it => it.member, user.id).to_list().reversed()
}
