// The proof that the crew sees neither the shaft nor the original signals. Nothing here runs.
import server/backend { Now, User }
import server/private_rows { Private }
import ./descent { Descent, Turn }
import ./sight
import ./state { State }
import ./underground

// Take any two descents that feel the same from the top of the rope, however their shafts, their
// sent patterns and the explorer's whereabouts differ. Whoever isn't the explorer gets the same
// reply from `look` in both. main.stet lists the only functions that can open a descent.
pub fn crew_cannot_tell_apart(
  edit db: State,
  user: User,
  now: Now,
  party_id: Text,
  explorer_id: Text,
  one: Descent,
  other: Descent,
) -> ProofOnly<Bool> fails nothing {
  proved require feel_the_same(one, other) and user.id != explorer_id
  claim result

  proof same_sight(one, other, user.id, now)
  db.underway.put(party_id, Private(explorer_id, one))
  first = reply(() => underground.look(user, db, now, party_id))
  db.underway.put(party_id, Private(explorer_id, other))
  second = reply(() => underground.look(user, db, now, party_id))
  proof_only(identical(first, second))
}

proof fn same_sight(one: Descent, other: Descent, member_id: Str, now: Moment) {
  require feel_the_same(one, other)
  claim identical(sight.for_crew(one, member_id, now), sight.for_crew(other, member_id, now))

  prove one.bumps() == other.bumps()
  prove one.spot().depth == other.spot().depth
  prove one.haulable(member_id, now) == other.haulable(member_id, now)
  prove identical(
    sight.for_crew(one, member_id, now).past,
    sight.for_crew(other, member_id, now).past,
  )
}

spec fn feel_the_same(one: Descent, other: Descent) -> Bool {
  (one.number, one.cave) == (other.number, other.cave)
    and one.pull?.signal.heard == other.pull?.signal.heard
    and one.pull?.arrived == other.pull?.arrived
    and one.pull?.picks == other.pull?.picks
    and one.turns.size == other.turns.size
    and every i in 0..one.turns.size { felt_the_same(one.turns[i], other.turns[i]) }
}

spec fn felt_the_same(one: Turn, other: Turn) -> Bool {
  one.signal.heard == other.signal.heard
    and one.taken == other.taken
    and one.move.to.depth == other.move.to.depth
    and (one.move.bump is none) == (other.move.bump is none)
}

// A refusal could give a secret away too.
type Reply<T, E> = shown(T) | refused(E)

fn reply<T, E>(query: fn() -> T fails E) -> Reply<T, E> {
  :shown(query() catch failure { return :refused(failure) })
}
