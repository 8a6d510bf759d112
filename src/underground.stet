// Beginning a descent, following it, and calling it off. rope.stet has the moves in between.
import calls
import server/backend { After, Now, Tx, User }
import server/private_rows { Private }
import server/rate
import ../share/leg { Leg }
import ./access
import ./descent { Descent }
import ./expedition_rules
import ./party { Plan }
import ./planning
import ./shaft
import ./sight { Sight }
import ./state { State }
import ./underway
import ./waterfall { Lot }

export query look(user: User, db: State, now: Now, party_id: Text) -> Sight {
  claim if succeeds { access.is_member(db, user, party_id) }

  access.sight_of(db, user, party_id, now)
}

// Each descent stays in the logbook, which is kept in the memory that all parties share.
const beginnings = rate.Rate { name: "beginnings", n: 120, per: 1h }

// `shown` and `leg` are what's on the host's screen, so that they can't lock in a code or a
// waterfall that they haven't seen.
export mutation begin(
  user: User,
  party_id: Text,
  shown: Plan,
  leg: Leg? = none,
) -> After<Beginning, ()> {
  if not rate.spend(beginnings, user.id, 1) {
    fail calls.invalid(
      "You've begun {beginnings.n} descents within an hour. Rest a while, and try again."
    )
  }

  seed = Random.bytes(8).load_le64(0)
  After(Beginning { party_id, shown, leg, seed, next_lot: waterfall.random_lot() })
}

pub data Beginning { party_id: Text, shown: Plan, leg: Leg?, seed: u64, next_lot: Lot }

pub Beginning is backend.Change {
  fn save(self, user: User, edit db: State, edit _tx: Tx) {
    // `State.rules` then gives the descent that leg, and holds every flip to its waterfall.
    claim if succeeds { @leg == expedition_rules.next_leg(old db, @party_id) }

    party = access.as_host(db, user, @party_id)
    if db.underway.has(@party_id) { fail calls.invalid("The descent has already begun.") }
    leg = db.leg_of(@party_id)
    plan = party.plan.on(leg)
    if plan != @shown or leg != @leg {
      fail calls.invalid("The plan has just changed. Look it over, and begin again.")
    }

    if planning.hitch(db, @party_id, party) is some(reason) { fail calls.invalid(reason) }
    explorer_id = plan.explorer_id else panic("that would have been a hitch")
    cave = plan.cave
    number = db.logbook.count_under(@party_id) + 1
    descent = Descent { number, cave, shaft: shaft.carve(cave, @seed), leg, next_lot: @next_lot }
    db.underway.put(@party_id, Private(explorer_id, descent))
  }
}

export mutation call_off(user: User, edit db: State, edit tx: Tx, party_id: Text, number: Int) {
  _ = access.as_member(db, user, party_id)
  underway.change_descent(edit db, party_id, tx.now, descent => descent.call_off(number, user.id))
}
