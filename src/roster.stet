// Joining a party, leaving one, and being removed or shut out from one.
import calls
import server/backend { After, Tx, User }
import ./access
import ./invitation
import ./names
import ./parties
import ./party { max_members, Party }
import ./state { State }
import ./underway

// What someone is told before they accept. `joined_id` is the party's id, if they're in it already.
pub data Preview { name: Text, host_name: Text, member_count: Int, joined_id: Text? }

export query preview(user: User, db: State, code: Text) -> Preview {
  // Only a party's current invitation shows anything of it.
  claim if succeeds {
    any party_id: Text {
      db.parties.row(party_id) is some(party)
        and party.invitation == invitation.tidied(code)
        and (result.name, result.member_count) == (party.name, party.member_ids.size)
        and result.host_name == names.name_of(db, party.host_id)
    }
  }

  (id, saved) = access.as_invited(db, code)
  Preview {
    name: saved.name,
    host_name: names.name_of(db, saved.host_id),
    member_count: saved.member_ids.size,
    joined_id: if saved.has(user.id) { id } else { none },
  }
}

// Returns the party's id.
export mutation join(user: User, edit db: State, code: Text) -> Text {
  claim if succeeds {
    (old db).parties.row(result)?.invitation == some(invitation.tidied(code))
  }

  (id, _) = access.as_invited(db, code)
  saved = db.parties.get(id) else panic("the index has just found it")
  if saved.has(user.id) { return id }
  if saved.is_full() {
    fail calls.invalid("That party is full. A rope takes {max_members} people.")
  }

  parties.check_may_add_party(db, user)
  db.parties.put(id, saved.with_member(user.id))
  id
}

// `is_last` is whether they were warned that the party would be deleted.
export mutation leave(
  user: User,
  edit db: State,
  edit tx: Tx,
  party_id: Text,
  is_last: Bool = false,
) {
  claim if succeeds { (db.parties.row(party_id) is none) == is_last }

  saved = access.as_member(db, user, party_id)
  if is_last != (saved.without_member(user.id) is none) {
    fail calls.invalid(
      "The party has just changed, so you haven't left. Look it over, and try again."
    )
  }

  let_go(edit db, party_id, saved, user.id, tx.now)
}

// The invitation changes too, or the person could come straight back.
export mutation remove(_user: User, party_id: Text, member_id: Text) -> After<Removal, ()> {
  After(Removal { party_id, member_id, new_invitation: invitation.random() })
}

pub data Removal { party_id: Text, member_id: Text, new_invitation: Text }

pub Removal is backend.Change {
  fn save(self, user: User, edit db: State, edit tx: Tx) {
    saved = access.as_host(db, user, @party_id)
    _ = access.in_earshot(db, user, @party_id)
    if not saved.has(@member_id) { fail calls.invalid("They've already left the party.") }
    let_go(edit db, @party_id, Party { ..saved, invitation: @new_invitation }, @member_id, tx.now)
  }
}

// This shuts out someone who left before they could be removed.
export mutation renew_invitation(_user: User, party_id: Text) -> After<Renewal, ()> {
  After(Renewal { party_id, new_invitation: invitation.random() })
}

pub data Renewal { party_id: Text, new_invitation: Text }

pub Renewal is backend.Change {
  fn save(self, user: User, edit db: State, edit _tx: Tx) {
    spec was = (old db).parties.row(@party_id)
    spec is_host = was is some(party) and party.host_id == user.id and party.member_ids.has(user.id)
    spec is_exploring = (old db).underway.row(@party_id)?.owner == some(user.id)
    claim succeeds == (is_host and not is_exploring)

    // The party has the new invitation, and nothing else changes.
    claim if succeeds and was is some(party) {
      db.parties.row(@party_id) == some(Party { ..party, invitation: @new_invitation })
    }

    claim every id: Text {
      id == @party_id or db.parties.row(id) == (old db).parties.row(id)
    }

    claim identical(db, State { ..old db, parties: db.parties })

    saved = access.as_host(db, user, @party_id)
    _ = access.in_earshot(db, user, @party_id)
    db.parties.put(@party_id, Party { ..saved, invitation: @new_invitation })
  }
}

fn let_go(edit db: State, party_id: Str, saved: Party, member_id: Str, now: Moment) {
  remaining = saved.without_member(member_id)
  if db.underway.has(party_id) {
    if remaining?.can_work_a_rope() != true {
      fail calls.invalid("The explorer is still on the rope. Call off the descent first.")
    }

    underway.change_descent(edit db, party_id, now, descent => descent.forget_picks(now))
  }

  match remaining {
    some(rest) => {
      names.keep_parting(edit db, party_id, member_id)
      db.parties.put(party_id, rest)
    }
    none => delete_party(edit db, party_id)
  }
}

fn delete_party(edit db: State, party_id: Str) {
  db.parties.remove(party_id)
  db.expeditions.remove(party_id)
  for key in db.logbook.all().under(party_id).keys() { db.logbook.remove(key) }
  for key in db.messages.all().under(party_id).keys() { db.messages.remove(key) }
  for key in db.parting_names.all().under(party_id).keys() { db.parting_names.remove(key) }
}
