// What a party settles in camp, before a descent.
import server/backend { User }
import ../share/code { Action }
import ../share/tugs { Place, Tug }
import ./access
import ./state { State }

// This sets one tug, so that several people can work on the code without undoing each other.
export mutation set_tug(
  user: User,
  edit db: State,
  party_id: Text,
  meaning: Action,
  place: Place,
  tug: Tug,
) {
  var saved = access.as_member(db, user, party_id)
  saved.plan.code.set_tug(meaning, place, tug)
  db.parties.put(party_id, saved)
}
