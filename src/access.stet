// Who may see and do what. Queries and mutations get their rows from these functions, and don't
// test the user themselves.
import calls
import server/backend { User }
import server/private_rows
import ./invitation
import ./party { Party }
import ./sight { Sight }
import ./state { State }
import ./underway

pub spec fn is_member(db: State, user: User, party_id: Str) -> Bool {
  db.parties.row(party_id) is some(party) and party.member_ids.has(user.id)
}

pub spec fn is_exploring(db: State, user: User) -> Bool {
  any party_id: Text {
    is_member(db, user, party_id) and db.underway.row(party_id)?.owner == some(user.id)
  }
}

// Returns the user's parties with their ids, newest first.
pub fn own_parties(db: State, user: User) -> List<(Text, Party)> {
  claim every own in result { is_member(db, user, own.0) }

  db.parties.all_with_key(it => it.member, user.id).to_list().reversed()
}

// A stranger gets the same answer whether or not the party exists.
pub fn as_member(db: State, user: User, party_id: Str) -> Party {
  claim succeeds == is_member(db, user, party_id)

  if db.parties.get(party_id) is some(party) and party.has(user.id) { return party }
  fail calls.not_found("You aren't in this party. Ask one of its members for an invitation.")
}

pub fn is_host(party: Party, user: User) -> Bool { party.host_id == user.id }

pub fn as_host(db: State, user: User, party_id: Str) -> Party {
  party = as_member(db, user, party_id)
  if not is_host(party, user) { fail calls.forbidden("Only the host can do that.") }
  party
}

pub fn as_explorer(db: State, user: User, party_id: Str) -> Party {
  party = as_member(db, user, party_id)
  if underway.saved_descent(db, party_id).owner != user.id {
    fail calls.forbidden("Only the explorer can tug the rope.")
  }

  party
}

pub fn as_crew(db: State, user: User, party_id: Str) -> Party {
  party = as_member(db, user, party_id)
  if underway.saved_descent(db, party_id).owner == user.id {
    fail calls.forbidden("Only the crew can work the rope.")
  }

  party
}

// The rope is the only way between the explorer and the crew.
pub fn in_earshot(db: State, user: User, party_id: Str) -> Party {
  claim if succeeds { db.underway.row(party_id)?.owner != some(user.id) }

  party = as_member(db, user, party_id)
  if db.underway.get(party_id)?.owner == some(user.id) {
    fail calls.forbidden("You're too far down to hear or be heard. Use the rope.")
  }

  party
}

// Each of the user's parties is shown their name, so an explorer could signal with a new one.
pub fn check_may_change_name(db: State, user: User) {
  claim fails == is_exploring(db, user)

  joined = own_parties(db, user)
  if joined.first_where(own => db.underway.get(own.0)?.owner == some(user.id)) is some((_, party)) {
    reason = "You're exploring with {party.name}. Change your name when that descent has ended."
    fail calls.invalid(reason, field: "name")
  }
}

// Returns the party that an invitation is to, and its id.
pub fn as_invited(db: State, typed: Str) -> (Text, Party) {
  claim if succeeds {
    db.parties.row(result.0)?.invitation == some(invitation.tidied(typed))
  }

  db.parties.find(it => it.invitation, invitation.tidied(typed))
    else fail calls.not_found("No party has that invitation. Check it, or ask for a new one.")
}

// All that the user may know of the descent that their party is on.
pub fn sight_of(db: State, user: User, party_id: Str, now: Moment) -> Sight {
  claim if succeeds and result is :explorer(_) { db.underway.row(party_id)?.owner == some(user.id) }

  _ = as_member(db, user, party_id)
  row = db.underway.get(party_id) else return :in_camp
  descent = row.read(private_rows.read_as(row.owner)) else panic("that's its owner")
  if row.owner == user.id {
    :explorer(sight.for_explorer(descent))
  } else {
    :crew(sight.for_crew(descent, user.id, now))
  }
}
