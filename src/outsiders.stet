// The proofs that someone outside a party changes nothing that it's shown by changing their name.
// Add one for each new query about a party. The server never runs this.
import server/backend { Now, User }
import ./access
import ./account
import ./logbook
import ./parties
import ./secrecy { reply }
import ./state { State, UserName }
import ./talk
import ./underground

// Any saved data at all, in which someone who isn't in a party is about to ask for a name.
pub type Renaming { db: State, party_id: Text, outsider: User, name: UserName }
  claim not access.is_member(@db, @outsider, @party_id)

fn Renaming.same_answer<T, E>(self, query: fn(State, Text) -> T fails E) -> ProofOnly<Bool> {
  var renamed = copy @db

  // allow(lost-edit): only the answers are compared.
  _ = reply(() => account.change_name(@outsider, edit renamed, @name))
  before = reply(() => query(@db, @party_id))
  after = reply(() => query(renamed, @party_id))
  proof_only(identical(before, after))
}

pub fn party_is_unchanged(renaming: Renaming, user: User) -> ProofOnly<Bool> {
  claim result

  renaming.same_answer((db, id) => parties.one(user, db, id))
}

pub fn descent_is_unchanged(renaming: Renaming, user: User, now: Now) -> ProofOnly<Bool> {
  claim result

  renaming.same_answer((db, id) => underground.look(user, db, now, id))
}

pub fn talk_is_unchanged(renaming: Renaming, user: User) -> ProofOnly<Bool> {
  claim result

  renaming.same_answer((db, id) => talk.list(user, db, id))
}

pub fn logbook_is_unchanged(renaming: Renaming, user: User) -> ProofOnly<Bool> {
  claim result

  renaming.same_answer((db, id) => logbook.list(user, db, id))
}

pub fn report_is_unchanged(renaming: Renaming, user: User, number: Int) -> ProofOnly<Bool> {
  claim result

  renaming.same_answer((db, id) => logbook.report(user, db, id, number))
}
