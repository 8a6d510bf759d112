// Starting a party, and listing one's own.
import calls
import server/backend { Tx, User }
import ./access
import ./account
import ./party { Party }
import ./state { State }

pub type PartyName = party.PartyName

pub data ListedParty { key id: Text, name: Text, member_names: List<Text> }

const max_parties = 30

export query mine(user: User, db: State) -> List<ListedParty> {
  access.own_parties(db, user).map(((id, saved)) => ListedParty {
    id,
    name: saved.name,
    member_names: saved.member_ids.map(member_id => account.name_of(db, member_id)),
  })
}

// Returns the new party's id.
export mutation start(user: User, edit db: State, edit tx: Tx, name: PartyName) -> Text {
  check_has_room_for_another(db, user)
  id = tx.new_id()
  db.parties.insert(id, Party { name, host_id: user.id, member_ids: [user.id] })
  id
}

fn check_has_room_for_another(db: State, user: User) {
  if access.own_parties(db, user).size >= max_parties {
    fail calls.invalid("You're in {max_parties} parties already. Leave one of them first.")
  }
}
