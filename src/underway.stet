// The saved descent that a party is on, from one move to the next, and what happens when it ends.
// Its callers first ask access.stet whether the user may make that move.
import calls
import server/private_rows { Private }
import ./descent { Descent }
import ./state { Entry, State }

pub fn saved_descent(db: State, party_id: Str) -> Private<Descent> {
  db.underway.get(party_id) else fail calls.invalid("The descent is over.")
}

// Saves what `change` makes of a party's descent, or ends the descent if that's how it turns out.
pub fn change_descent<E>(
  edit db: State,
  party_id: Str,
  now: Moment,
  change: fn(edit Descent) fails E,
) {
  row = saved_descent(db, party_id)
  var descent = copy (row.read(private_rows.read_as(row.owner)) else panic("that's its owner"))
  change(edit descent)
  if descent.outcome() is none {
    db.underway.put(party_id, Private(row.owner, descent))
    return
  }

  db.underway.remove(party_id)
  if descent.leg is not none { score_leg(edit db, party_id, descent, row.owner) }
  write_logbook(edit db, party_id, descent, row.owner, now)
}

fn score_leg(edit db: State, party_id: Str, ended: Descent, explorer_id: Str) {
  var expedition = db.expeditions.get(party_id) else panic("an expedition outlasts its legs")
  expedition.finish_leg(ended, explorer_id)
  db.expeditions.put(party_id, expedition)
}

// This is the only way that a descent's secrets get out.
fn write_logbook(
  edit db: State,
  party_id: Str,
  take descent: Descent,
  explorer_id: Str,
  now: Moment,
) {
  party = db.parties.get(party_id) else panic("a party outlasts its descent")
  db.logbook.insert((party_id, descent.number), Entry {
    descent,
    code: party.plan.code,
    explorer_id,
    crew_ids: party.crew_ids(),
    ended: now,
  })
}
