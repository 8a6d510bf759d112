// What a party settles in camp, before a descent.
import calls
import server/backend { User }
import ../share/cave { Cave }
import ../share/code { Action }
import ../share/tugs { Place, Tug }
import ./access
import ./names
import ./party { Party }
import ./state { State }

// This sets one tug, so that several people can work on the code without undoing each other.
export mutation set_tug(
  user: User,
  edit db: State,
  party_id: Text,
  meaning: Action,
  place: Place,
  tug: Tug,
) {
  var saved = access.as_member(db, user, party_id)
  check_in_camp(db, party_id)
  saved.plan.code.set_tug(meaning, place, tug)
  db.parties.put(party_id, saved)
}

export mutation name_explorer(user: User, edit db: State, party_id: Text, member_id: Text) {
  var saved = access.as_host(db, user, party_id)
  check_in_camp(db, party_id)
  if not saved.has(member_id) { fail calls.invalid("They aren't in the party any more.") }
  saved.plan.explorer_id = member_id
  db.parties.put(party_id, saved)
}

export mutation choose_cave(user: User, edit db: State, party_id: Text, chosen: Cave) {
  var saved = access.as_host(db, user, party_id)
  check_in_camp(db, party_id)
  if db.leg_of(party_id) is not none {
    fail calls.invalid("On an expedition, each leg has its own cave.")
  }

  saved.plan.cave = chosen
  db.parties.put(party_id, saved)
}

// Returns why the party's next descent can't begin yet, or none if it can.
pub fn hitch(db: State, party_id: Str, party: Party) -> Text? {
  if db.expeditions.get(party_id)?.resting_id() is some(id) and party.is_explorer(id) {
    return "{names.name_in(db, party_id, id)} explored the last leg, so it's someone else's turn."
  }

  if party.member_ids.size < 2 {
    return "Invite at least one friend, so that there's someone to hold the rope."
  }

  if party.plan.code.twins() is some((first, second)) {
    return "{first.label} and {second.label} have the same pattern."
  }

  if party.can_work_a_rope() { none } else { "Nobody has been named as the explorer yet." }
}

pub fn check_in_camp(db: State, party_id: Str) {
  if db.underway.has(party_id) {
    fail calls.invalid("The descent has begun, so that's locked until it ends.")
  }
}
