// Who may see and do what. Queries and mutations get their rows from these functions, and don't
// test the user themselves.
import calls
import server/backend { User }
import ./invitation
import ./party { Party }
import ./state { State }

// Returns the user's parties with their ids, newest first.
pub fn own_parties(db: State, user: User) -> List<(Text, Party)> {
  db.parties.all_with_key(it => it.member, user.id).to_list().reversed()
}

// A stranger gets the same answer whether or not the party exists.
pub fn as_member(db: State, user: User, party_id: Str) -> Party {
  claim succeeds == (db.parties.row(party_id) is some(party) and party.member_ids.has(user.id))

  if db.parties.get(party_id) is some(party) and party.has(user.id) { return party }
  fail calls.not_found("You aren't in this party. Ask one of its members for an invitation.")
}

pub fn is_host(party: Party, user: User) -> Bool { party.host_id == user.id }

pub fn as_host(db: State, user: User, party_id: Str) -> Party {
  party = as_member(db, user, party_id)
  if not is_host(party, user) { fail calls.forbidden("Only the host can do that.") }
  party
}

// Returns the party that an invitation is to, and its id.
pub fn as_invited(db: State, typed: Str) -> (Text, Party) {
  db.parties.find(it => it.invitation, invitation.tidied(typed))
    else fail calls.not_found("No party has that invitation. Check it, or ask for a new one.")
}
