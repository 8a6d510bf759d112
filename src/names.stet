// What people are called, and what a party calls someone who has gone.
import ./state { State }

pub fn name_of(db: State, user_id: Str) -> Text { db.names.get(user_id) else "" }

// A party knows someone who has gone by the name that they had then, so that they can't write to it
// with a new one.
//
// Earlier releases saved no parting names. So someone who left under one of those is known by the
// name that they had at the upgrade. That's their original name if they've changed it since, and
// otherwise their present one.
pub fn name_in(db: State, party_id: Str, user_id: Str) -> Text {
  if db.parties.get(party_id) is some(party) and party.has(user_id) { return name_of(db, user_id) }
  db.parting_names.get((party_id, user_id))
    else db.original_names.get(user_id)
    else name_of(db, user_id)
}

// Call this as someone leaves a party, or is removed.
pub fn keep_parting(edit db: State, party_id: Str, user_id: Str) {
  db.parting_names.put((party_id, user_id), name_of(db, user_id))
}

// Call this before someone's name changes.
pub fn keep_original(edit db: State, user_id: Str) {
  if not db.original_names.has(user_id) { db.original_names.insert(user_id, name_of(db, user_id)) }
}
