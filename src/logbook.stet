// The descents that have ended. All of their secrets are the party's to see.
import calls
import server/backend { User }
import ../share/cave { Cave, Ledge, Move }
import ../share/code { Action, Code }
import ../share/leg { Leg }
import ../share/tugs { Pattern }
import ./access
import ./descent { Descent, Outcome, Turn }
import ./names
import ./state { Entry, State }
import ./waterfall { Signal }

pub data Summary {
  number: Int,
  cave: Cave,
  leg: Leg?,
  explorer: Text,
  outcome: Outcome,
  depth: Int,
  bumps: Int,
  ended: Moment,
}

// `meant` is what the sent pattern stands for, if it's in the code.
pub data ReportedTurn { sent: Pattern, meant: Action?, heard: Pattern, taken: Action, move: Move }

pub data ReportedSignal { sent: Pattern, meant: Action?, heard: Pattern }

// `last_signal` was still waiting when the descent was called off. Of all the `signals`, `garbled`
// counts those in which a tug was flipped. `garbled_turns` counts those of them that the crew acted
// on, and `understood` those where it still did what was meant. Only a leg has `stars`.
pub data Report {
  summary: Summary,
  code: Code,
  crew: List<Text>,
  called_off_by: Text?,
  shaft: List<Ledge>,
  turns: List<ReportedTurn>,
  last_signal: ReportedSignal?,
  signals: Int,
  garbled: Int,
  garbled_turns: Int,
  understood: Int,
  stars: Int?,
}

const most_listed = 200

// Gives the newest first.
export query list(user: User, db: State, party_id: Text) -> List<Summary> {
  claim if succeeds { access.is_member(db, user, party_id) }

  _ = access.as_member(db, user, party_id)
  newest = db.logbook.all().under(party_id).reversed().limit(most_listed)
  newest.values().map(entry => summary(db, party_id, entry))
}

export query report(user: User, db: State, party_id: Text, number: Int) -> Report {
  claim if succeeds { access.is_member(db, user, party_id) }
  claim if succeeds {
    db.logbook.row((party_id, number)) is some(saved) and has_every_signal(result, saved.descent)
  }

  _ = access.as_member(db, user, party_id)
  entry = db.logbook.get((party_id, number))
    else fail calls.not_found("That descent isn't in the logbook.")
  report_on(db, party_id, entry)
}

// Every signal that was sent is shown, in order, and counted, whether or not the crew acted on it.
spec fn has_every_signal(shown: Report, descent: Descent) -> Bool {
  signals = descent.turns.map(turn => (turn.signal.sent, turn.signal.heard))
    + if descent.pull is some(pull) { [(pull.signal.sent, pull.signal.heard)] } else { [] }
  reported = shown.turns.map(turn => (turn.sent, turn.heard))
    + if shown.last_signal is some(last) { [(last.sent, last.heard)] } else { [] }
  reported == signals
    and (shown.garbled, shown.signals) == (signals.count(is_garbled), signals.size)
}

spec fn is_garbled(signal: (Pattern, Pattern)) -> Bool { signal.0 != signal.1 }

fn summary(db: State, party_id: Str, entry: Entry) -> Summary {
  descent = entry.descent
  Summary {
    number: descent.number,
    cave: descent.cave,
    leg: descent.leg,
    explorer: names.name_in(db, party_id, entry.explorer_id),
    outcome: descent.outcome() else panic("only a descent that has ended is in the logbook"),
    depth: descent.spot().depth,
    bumps: descent.bumps(),
    ended: entry.ended,
  }
}

fn report_on(db: State, party_id: Str, entry: Entry) -> Report {
  claim has_every_signal(result, entry.descent)

  descent = entry.descent
  signals = descent.signals()
  turns = descent.turns.map(turn => reported_turn(turn, entry.code))
  acted_on_garbled = turns.filter(turn => turn.heard != turn.sent)
  Report {
    summary: summary(db, party_id, entry),
    code: entry.code,
    crew: entry.crew_ids.map(id => names.name_in(db, party_id, id)),
    called_off_by: descent.called_off_by.map(id => names.name_in(db, party_id, id)),
    shaft: descent.shaft,
    turns,
    last_signal: descent.pull.map(pull => reported_signal(pull.signal, entry.code)),
    signals: signals.size,
    garbled: signals.count(signal => signal.heard != signal.sent),
    garbled_turns: acted_on_garbled.size,
    understood: acted_on_garbled.count(turn => turn.meant == some(turn.taken)),
    stars: descent.leg.map(_ => descent.stars()),
  }
}

fn reported_signal(signal: Signal, code: Code) -> ReportedSignal {
  ReportedSignal { sent: signal.sent, meant: code.meaning_of(signal.sent), heard: signal.heard }
}

fn reported_turn(turn: Turn, code: Code) -> ReportedTurn {
  ReportedSignal { sent, meant, heard } = reported_signal(turn.signal, code)
  ReportedTurn { sent, meant, heard, taken: turn.taken, move: turn.move }
}
