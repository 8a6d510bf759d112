// The moves of a turn. The explorer sends a pattern, and then the crew works the rope.
import server/backend { After, Tx, User }
import ../share/code { Action }
import ../share/tugs { Pattern }
import ./access
import ./descent { TurnId }
import ./picks { Pick }
import ./state { State }
import ./underway
import ./waterfall { Surge }

export mutation send(
  _user: User,
  party_id: Text,
  turn: TurnId,
  pattern: Pattern,
) -> After<Sending, ()> {
  claim succeeds and result.value == Sending { party_id, turn, pattern, surge: result.value.surge }

  After(Sending { party_id, turn, pattern, surge: waterfall.random_surge() })
}

pub data Sending { party_id: Text, turn: TurnId, pattern: Pattern, surge: Surge }

pub Sending is backend.Change {
  fn save(self, user: User, edit db: State, edit tx: Tx) {
    _ = access.as_explorer(db, user, @party_id)
    underway.change_descent(edit db, @party_id, tx.now, descent => {
      descent.check_turn(@turn)
      descent.send(@pattern, @surge, tx.now)
    })
  }
}

export mutation pick(
  user: User,
  edit db: State,
  edit tx: Tx,
  party_id: Text,
  turn: TurnId,
  choice: Action,
) {
  crew_size = access.as_crew(db, user, party_id).crew_ids().size
  underway.change_descent(edit db, party_id, tx.now, descent => {
    descent.check_turn(turn)
    descent.pick(Pick { member_id: user.id, choice }, crew_size)
  })
}

// Takes an action without a majority, once the crew has had its time.
export mutation haul(
  user: User,
  edit db: State,
  edit tx: Tx,
  party_id: Text,
  turn: TurnId,
  choice: Action,
) {
  _ = access.as_crew(db, user, party_id)
  underway.change_descent(edit db, party_id, tx.now, descent => {
    descent.check_turn(turn)
    descent.haul(Pick { member_id: user.id, choice }, tx.now)
  })
}
