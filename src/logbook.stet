// The descents that have ended. All of their secrets are the party's to see.
import calls
import server/backend { User }
import ../share/cave { Cave, Ledge, Move }
import ../share/code { Action, Code }
import ../share/leg { Leg }
import ../share/tugs { Pattern }
import ./access
import ./account
import ./descent { Descent, Outcome }
import ./state { Entry, State }

pub data Summary {
  number: Int,
  cave: Cave,
  leg: Leg?,
  explorer: Text,
  outcome: Outcome,
  depth: Int,
  bumps: Int,
  ended: Moment,
}

// `meant` is what the sent pattern stands for, if it's in the code.
pub data ReportedTurn { sent: Pattern, meant: Action?, heard: Pattern, taken: Action, move: Move }

// `garbled` counts the turns in which a tug was flipped, and `understood` those of them in which
// the crew still did what was meant. Only a leg has `stars`.
pub data Report {
  summary: Summary,
  code: Code,
  crew: List<Text>,
  called_off_by: Text?,
  shaft: List<Ledge>,
  turns: List<ReportedTurn>,
  garbled: Int,
  understood: Int,
  stars: Int?,
}

const most_listed = 200

// Gives the newest first.
export query list(user: User, db: State, party_id: Text) -> List<Summary> {
  claim if succeeds { access.is_member(db, user, party_id) }

  _ = access.as_member(db, user, party_id)
  newest = db.logbook.all().under(party_id).reversed().limit(most_listed)
  newest.values().map(entry => summary(db, party_id, entry))
}

export query report(user: User, db: State, party_id: Text, number: Int) -> Report {
  claim if succeeds { access.is_member(db, user, party_id) }

  // Every signal that was sent is accounted for, whether or not the crew acted on it.
  claim if succeeds and db.logbook.row((party_id, number)) is some(saved) {
    result.garbled == signals_of(saved.descent).count(((sent, heard)) => sent != heard)
  }

  _ = access.as_member(db, user, party_id)
  entry = db.logbook.get((party_id, number))
    else fail calls.not_found("That descent isn't in the logbook.")
  report_on(db, party_id, entry)
}

// What was sent and what arrived, from first to last.
spec fn signals_of(descent: Descent) -> [(Pattern, Pattern)] {
  descent.turns.map(turn => (turn.signal.sent, turn.signal.heard))
    + if descent.pull is some(pull) { [(pull.signal.sent, pull.signal.heard)] } else { [] }
}

fn summary(db: State, party_id: Str, entry: Entry) -> Summary {
  descent = entry.descent
  Summary {
    number: descent.number,
    cave: descent.cave,
    leg: descent.leg,
    explorer: account.name_in(db, party_id, entry.explorer_id),
    outcome: descent.outcome() else panic("only a descent that has ended is in the logbook"),
    depth: descent.spot().depth,
    bumps: descent.bumps(),
    ended: entry.ended,
  }
}

fn report_on(db: State, party_id: Str, entry: Entry) -> Report {
  turns = entry.descent.turns.map(turn => ReportedTurn {
    sent: turn.signal.sent,
    meant: entry.code.meaning_of(turn.signal.sent),
    heard: turn.signal.heard,
    taken: turn.taken,
    move: turn.move,
  })

  garbled = turns.filter(turn => turn.heard != turn.sent)
  Report {
    summary: summary(db, party_id, entry),
    code: entry.code,
    crew: entry.crew_ids.map(id => account.name_in(db, party_id, id)),
    called_off_by: entry.descent.called_off_by.map(id => account.name_in(db, party_id, id)),
    shaft: entry.descent.shaft,
    turns,
    garbled: garbled.size,
    understood: garbled.count(turn => turn.meant == some(turn.taken)),
    stars: entry.descent.leg.map(_ => entry.descent.stars()),
  }
}
