// Starting an expedition, and abandoning one. Its legs begin and end as any descent does.
import calls
import server/backend { After, Tx, User }
import ../share/leg { Leg }
import ./access
import ./expedition { Expedition }
import ./planning
import ./state { State }
import ./waterfall { Lot }

export mutation start(_user: User, party_id: Text) -> After<Start, ()> {
  After(Start { party_id, lot: waterfall.random_lot() })
}

pub data Start { party_id: Text, lot: Lot }

pub Start is backend.Change {
  fn save(self, user: User, edit db: State, edit _tx: Tx) {
    _ = access.as_host(db, user, @party_id)
    planning.check_in_camp(db, @party_id)
    if db.leg_of(@party_id) is not none {
      fail calls.invalid("An expedition is already under way.")
    }

    last = db.expeditions.get(@party_id)
    db.expeditions.put(@party_id, Expedition {
      number: (last?.number else 0) + 1,
      waterfall: waterfall.draw(:first, @lot),
    })
  }
}

// `shown` is the leg on the host's screen, so that they can't give up more than they've seen.
export mutation abandon(user: User, edit db: State, party_id: Text, shown: Leg) {
  _ = access.as_host(db, user, party_id)
  planning.check_in_camp(db, party_id)
  if db.leg_of(party_id) != some(shown) {
    fail calls.invalid("The expedition has just changed, so nothing was abandoned.")
  }

  _ = db.expeditions.update(party_id, abandoned => { abandoned.waterfall = none })
}
