// The proof that a signal gets up the rope. A server that refused every move, or that showed the
// crew some other pattern, would keep all of the other rules. The server never runs this.
import server/backend { Now, Tx, User }
import server/private_rows { Private }
import ../share/code { Action, Code }
import ../share/cave { Cave }
import ../share/flips { Waterfall }
import ./access
import ./descent { Descent }
import ./descent_rules { may_arrive }
import ./rope { Sending }
import ./state { State }
import ./underground
import ./waterfall { carry, Surge }

// On the explorer's move, any pattern is accepted. Whatever the waterfall then does, each of the
// crew is shown a pattern that differs from it in at most one place, in a way that a leg's
// waterfall allows, and may pick any action.
pub fn signal_gets_through(
  edit db: State,
  edit tx: Tx,
  now: Now,
  explorer: User,
  crew_member: User,
  descent: Descent,
  sending: Sending,
  choice: Action,
) -> ProofOnly<Bool> {
  proved require access.is_member(db, explorer, sending.party_id)
  proved require access.is_member(db, crew_member, sending.party_id)
    and crew_member.id != explorer.id
  proved require descent.outcome() is none
    and descent.pull is none
    and sending.turn == descent.turn_id()
  claim succeeds and result

  db.underway.put(sending.party_id, Private(explorer.id, descent))
  sending.save(explorer, edit db, edit tx)
  :crew(seen) =
    underground.look(crew_member, db, now, sending.party_id) else return proof_only(false)
  heard = seen.heard else return proof_only(false)
  rope.pick(crew_member, edit db, edit tx, sending.party_id, seen.progress.turn, choice)
  proof_only(
    range_list(0, 4).count(place => heard[place] != sending.pattern[place]) <= 1
      and if descent.leg is some(leg) {
        every place in 0..4 {
          may_arrive(leg.waterfall[place], sending.pattern[place], heard[place])
        }
      }
  )
}

// Whatever the waterfall does to a pattern of the code, its action is among those that it could
// mean.
pub fn meaning_is_never_ruled_out(
  code: Code,
  meant: Action,
  cave: Cave,
  waterfall: Waterfall,
  surge: Surge,
) -> ProofOnly<Bool> {
  claim result

  heard = carry(code.pattern_for(meant), cave, waterfall, surge).heard
  proof_only(code.could_mean(heard, waterfall).has(meant))
}
