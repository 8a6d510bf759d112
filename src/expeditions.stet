// Starting, showing and abandoning an expedition. Its legs begin and end as any descent does.
import calls
import server/backend { After, Tx, User }
import ../share/leg { Leg }
import ./access
import ./expedition { Expedition }
import ./expedition_rules { next_leg }
import ./names
import ./planning
import ./state { State }
import ./waterfall { Lot }

// `descent` is the leg's number in the logbook.
pub data Score { descent: Int, explorer: Text, stars: Int }

// `scores` has the legs that have ended, in order.
pub data Scorecard { scores: List<Score>, total: Int, earlier_best: Int? }

// Camp shows an expedition while it's under way, and its ending until the next descent.
pub fn scorecard(db: State, party_id: Str) -> Scorecard? {
  latest = try db.expeditions.get(party_id)
  has_just_finished =
    latest.is_finished() and latest.played.last()?.descent == some(db.logbook.count_under(party_id))
  if latest.leg() is none and not has_just_finished { return none }
  Scorecard {
    scores: latest.played.map(leg => Score {
      descent: leg.descent,
      explorer: names.name_in(db, party_id, leg.explorer_id),
      stars: leg.stars,
    }),
    total: latest.total(),
    earlier_best: latest.earlier_best,
  }
}

export mutation start(_user: User, party_id: Text) -> After<Start, ()> {
  After(Start { party_id, lot: waterfall.random_lot() })
}

pub data Start { party_id: Text, lot: Lot }

pub Start is backend.Change {
  fn save(self, user: User, edit db: State, edit _tx: Tx) {
    claim succeeds
      == (is_host_in_camp(old db, user, @party_id) and next_leg(old db, @party_id) is none)
    claim if succeeds { next_leg(db, @party_id)?.stage == some(:first) }

    _ = access.as_host(db, user, @party_id)
    planning.check_in_camp(db, @party_id)
    if db.leg_of(@party_id) is not none {
      fail calls.invalid("An expedition is already under way.")
    }

    last = db.expeditions.get(@party_id)
    db.expeditions.put(@party_id, Expedition {
      number: (last?.number else 0) + 1,
      waterfall: waterfall.draw(:first, @lot),
      earlier_best: last?.best(),
    })
  }
}

// `shown` is the leg on the host's screen, so that they can't give up more than they've seen.
export mutation abandon(user: User, edit db: State, party_id: Text, shown: Leg) {
  claim succeeds
    == (is_host_in_camp(old db, user, party_id) and next_leg(old db, party_id) == some(shown))
  claim if succeeds { next_leg(db, party_id) is none }

  _ = access.as_host(db, user, party_id)
  planning.check_in_camp(db, party_id)
  if db.leg_of(party_id) != some(shown) {
    fail calls.invalid("The expedition has just changed, so nothing was abandoned.")
  }

  _ = db.expeditions.update(party_id, abandoned => { abandoned.waterfall = none })
}

spec fn is_host_in_camp(db: State, user: User, party_id: Str) -> Bool {
  access.is_member(db, user, party_id)
    and db.parties.row(party_id)?.host_id == some(user.id)
    and db.underway.row(party_id) is none
}
