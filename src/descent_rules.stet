// How a descent may change. `State.rules` asks each of these after every change, and lends them the
// means to look inside one. They spell out what the mutations have helpers for, so that one slip
// can't change both.
import server/private_rows { Private, Reader }
import ../share/cave { Spot }
import ../share/code { Action, Code }
import ../share/flips { Treatment }
import ../share/tugs { Tug }
import ./descent { Descent, Pull, Turn }
import ./party { Party }
import ./picks { Pick }
import ./shaft
import ./state { State }

// Tests each descent that changed against what it became, which is in the logbook if it has ended.
// The rule's first arguments are the party's id and the explorer's.
fn all_steps(
  before: State,
  after: State,
  read_as: fn(Str) -> Reader,
  rule: fn(Str, Str, Descent, Descent) -> Bool,
) -> Bool {
  after.underway.all_changes(before.underway, (party_id, old_row, new_row) => {
    row = old_row else return true
    reader = read_as(row.owner)
    was = row.read(reader) else return false
    match new_row {
      some(next_row) => next_row.read(reader) is some(next) and rule(party_id, row.owner, was, next)
      none => after.logbook.get((party_id, was.number)) is some(entry)
        and rule(party_id, row.owner, was, entry.descent)
    }
  })
}

pub fn begins_as_planned(before: State, after: State, read_as: fn(Str) -> Reader) -> Bool {
  after.underway.all_changes(before.underway, (party_id, old_row, new_row) => {
    (none, some(row)) = (old_row, new_row) else return true
    descent = row.read(read_as(row.owner)) else return false
    plan = before.parties.get(party_id)?.plan else return false
    is_at_top = descent.turns.is_empty() and descent.pull is none and descent.called_off_by is none
    is_at_top
      and descent.number == before.logbook.count_under(party_id) + 1
      and descent.cave == (descent.leg?.stage.cave else plan.cave)
      and descent.shaft.size == descent.cave.ledges
      and has_four_patterns(plan.code)
  })
}

pub fn shafts_are_fair(before: State, after: State, read_as: fn(Str) -> Reader) -> Bool {
  after.underway.all_changes(before.underway, (_, old_row, new_row) => {
    (none, some(row)) = (old_row, new_row) else return true
    row.read(read_as(row.owner)) is some(descent) and shaft.is_fair(descent.cave, descent.shaft)
  })
}

fn has_four_patterns(code: Code) -> Bool {
  Code { lower, hold, left, right } = code
  lower != hold
    and lower != left
    and lower != right
    and hold != left
    and hold != right
    and left != right
}

// The shaft stays as it was carved, and a signal stays as it was sent until it becomes a turn.
pub fn never_rewritten(before: State, after: State, read_as: fn(Str) -> Reader) -> Bool {
  all_steps(before, after, read_as, (_, _, was, next) => {
    is_same_course = (next.number, next.cave, next.leg) == (was.number, was.cave, was.leg)
      and next.shaft == was.shaft
    is_same_turn =
      next.turns == was.turns and (was.pull is none or next.pull?.signal == was.pull?.signal)
    is_same_course and (is_same_turn or is_one_turn_on(was, next))
  })
}

fn is_one_turn_on(was: Descent, next: Descent) -> Bool {
  (some(pull), some(turn)) = (was.pull, next.turns.last()) else return false
  next.turns[..next.turns.size - 1] == was.turns
    and turn.signal == pull.signal
    and next.pull is none
}

pub fn flips_follow_the_waterfall(before: State, after: State, read_as: fn(Str) -> Reader) -> Bool {
  all_steps(before, after, read_as, (_, _, was, next) => {
    (none, some(pull), some(leg)) = (was.pull, next.pull, was.leg) else return true
    [0, 1, 2, 3].all(place => {
      may_arrive(leg.waterfall[place], pull.signal.sent[place], pull.signal.heard[place])
    })
  })
}

pub fn may_arrive(treatment: Treatment, sent: Tug, heard: Tug) -> Bool {
  match (sent, heard) {
    (:short, :long) => treatment is :stretches | :wild
    (:long, :short) => treatment is :clips | :wild
    else => true
  }
}

pub fn only_members_take_part(before: State, after: State, user_id: Str) -> Bool {
  after.underway.all_changes(before.underway, (party_id, _, _) => {
    before.parties.get(party_id) is some(party) and party.member_ids.has(user_id)
  })
}

pub fn each_keeps_to_their_end(
  before: State,
  after: State,
  user_id: Str,
  read_as: fn(Str) -> Reader,
) -> Bool {
  all_steps(before, after, read_as, (_, explorer_id, was, next) => {
    has_sent = was.pull is none and next.pull is not none
    has_acted = next.turns.size != was.turns.size
    if user_id == explorer_id { not has_acted } else { not has_sent }
  })
}

pub fn called_off_in_own_name(
  before: State,
  after: State,
  user_id: Str,
  read_as: fn(Str) -> Reader,
) -> Bool {
  all_steps(before, after, read_as, (_, _, was, next) => {
    next.called_off_by == was.called_off_by or next.called_off_by == some(user_id)
  })
}

// Other people's picks stay as they are until the rope moves, unless someone leaves and all of them
// are forgotten.
pub fn people_pick_for_themselves(
  before: State,
  after: State,
  user_id: Str,
  read_as: fn(Str) -> Reader,
) -> Bool {
  all_steps(before, after, read_as, (party_id, _, was, next) => {
    pull = next.pull else return true
    earlier = was.pull else return pull.picks.is_empty()
    others_picks(pull.picks, user_id) == others_picks(earlier.picks, user_id)
      or (pull.picks.is_empty() and party_size(after, party_id) < party_size(before, party_id))
  })
}

fn others_picks(picks: [Pick], user_id: Str) -> List<Pick> {
  picks.filter(pick => pick.member_id != user_id)
}

fn party_size(db: State, party_id: Str) -> Int { db.parties.get(party_id)?.member_ids.size else 0 }

// This only has to count the user's own, since nobody adds to someone else's.
pub fn one_pick_each(
  before: State,
  after: State,
  user_id: Str,
  read_as: fn(Str) -> Reader,
) -> Bool {
  all_steps(before, after, read_as, (_, _, was, next) => {
    pull = next.pull else return true
    was.pull?.picks == some(pull.picks) or pull.picks.count(pick => pick.member_id == user_id) <= 1
  })
}

pub fn only_crew_has_picks(before: State, after: State, read_as: fn(Str) -> Reader) -> Bool {
  after.underway.all_changes(before.underway, (id, _, _) => {
    are_crews_picks(after, id, read_as) or not are_crews_picks(before, id, read_as)
  })
    and after.parties.all_changes(before.parties, (id, _, _) => {
      are_crews_picks(after, id, read_as) or not are_crews_picks(before, id, read_as)
    })
}

fn are_crews_picks(db: State, party_id: Str, read_as: fn(Str) -> Reader) -> Bool {
  row = db.underway.get(party_id) else return true
  pull = row.read(read_as(row.owner))?.pull else return true
  party = db.parties.get(party_id) else return false
  pull.picks.all(pick => pick.member_id != row.owner and party.member_ids.has(pick.member_id))
}

// The turn that a step added, if any. `never_rewritten` allows no more than one.
fn new_turn(was: Descent, next: Descent) -> Turn? {
  if next.turns.size > was.turns.size { next.turns.last() } else { none }
}

pub fn moves_follow_the_shaft(before: State, after: State, read_as: fn(Str) -> Reader) -> Bool {
  all_steps(before, after, read_as, (_, _, was, next) => {
    turn = new_turn(was, next) else return true
    spot = was.turns.last()?.move.to else Spot { depth: 0, lane: 2, is_new: true }
    ledge = was.shaft.get(spot.depth) else return false
    turn.move == cave.move(ledge, spot, turn.taken, is_lit: was.turns.size < was.cave.lamp)
  })
}

// Whoever moves the rope either casts the deciding pick, or hauls on the one that they had made.
pub fn actions_are_picked(
  before: State,
  after: State,
  user_id: Str,
  now: Moment,
  read_as: fn(Str) -> Reader,
) -> Bool {
  all_steps(before, after, read_as, (party_id, _, was, next) => {
    turn = new_turn(was, next) else return true
    (some(pull), some(party)) = (was.pull, before.parties.get(party_id)) else return false
    has_majority = hands_with(pull.picks, user_id, turn.taken) * 2 > crew_of(party).size
    has_had_time = now - pull.arrived >= 20s and now - (pull.picks_dropped else pull.arrived) >= 20s
    has_majority or (has_had_time and is_leading(pull.picks, user_id, turn.taken))
  })
}

// How many hands an action has, once this person has picked it.
pub fn hands_with(picks: [Pick], member_id: Str, choice: Action) -> Int {
  1 + others_picks(picks, member_id).count(pick => pick.choice == choice)
}

pub fn crew_of(party: Party) -> List<Text> {
  party.member_ids.filter(id => party.plan.explorer_id != some(id))
}

fn is_leading(picks: [Pick], user_id: Str, taken: Action) -> Bool {
  hands = picks.count(pick => pick.choice == taken)
  picks.any(pick => pick.member_id == user_id and pick.choice == taken)
    and Action.all.all(other => picks.count(pick => pick.choice == other) <= hands)
}

// Otherwise someone could haul early, by backdating the signal.
pub fn signals_keep_their_time(
  before: State,
  after: State,
  now: Moment,
  read_as: fn(Str) -> Reader,
) -> Bool {
  all_steps(before, after, read_as, (_, _, was, next) => {
    pull = next.pull else return true
    pull.arrived == (was.pull?.arrived else now)
  })
}

// Only a departure drops the picks of others, so this gives the crew its time after any such drop.
// Nothing else may start the wait again, or a haul could be put off for no reason.
pub fn departures_restart_the_wait(
  before: State,
  after: State,
  now: Moment,
  read_as: fn(Str) -> Reader,
) -> Bool {
  after.underway.all_changes(before.underway, (id, _, _) => {
    is_drop_dated(before, after, id, now, read_as)
  })
    and after.parties.all_changes(before.parties, (id, _, _) => {
      is_drop_dated(before, after, id, now, read_as)
    })
}

fn is_drop_dated(
  before: State,
  after: State,
  party_id: Str,
  now: Moment,
  read_as: fn(Str) -> Reader,
) -> Bool {
  pull = pull_in(after, party_id, read_as) else return true
  if party_size(after, party_id) < party_size(before, party_id) {
    pull.picks.is_empty() and pull.picks_dropped == some(now)
  } else {
    pull.picks_dropped == pull_in(before, party_id, read_as)?.picks_dropped
  }
}

fn pull_in(db: State, party_id: Str, read_as: fn(Str) -> Reader) -> Pull? {
  row = try db.underway.get(party_id)
  row.read(read_as(row.owner))?.pull
}

// Otherwise a party could play on after its third bump.
pub fn only_unfinished_go_on(before: State, after: State, read_as: fn(Str) -> Reader) -> Bool {
  after.underway.all_changes(before.underway, (_, _, new_row) => {
    row = new_row else return true
    row.read(read_as(row.owner)) is some(descent) and descent.outcome() is none
  })
}

// The whole party can read the logbook, so this is what keeps a descent's secrets until it ends.
pub fn logbook_waits_for_the_end(before: State, after: State) -> Bool {
  after.logbook.all_changes(before.logbook, (key, _, new_entry) => {
    entry = new_entry else return true
    entry.descent.outcome() is not none and not after.underway.has(key.0)
  })
}

// `all_steps` then holds the entry's shaft and turns to those of the descent that it came from.
pub fn entries_are_true(
  before: State,
  after: State,
  now: Moment,
  read_as: fn(Str) -> Reader,
) -> Bool {
  after.logbook.all_changes(before.logbook, (key, old_entry, new_entry) => {
    (none, some(entry)) = (old_entry, new_entry) else return true
    (some(row), some(party)) =
      (before.underway.get(key.0), before.parties.get(key.0)) else return false
    row.read(read_as(row.owner))?.number == some(key.1)
      and entry.code == party.plan.code
      and entry.explorer_id == row.owner
      and entry.crew_ids == crew_of(party)
      and entry.ended == now
  })
}

pub fn logbook_is_fixed(before: State, after: State) -> Bool {
  after.logbook.all_changes(before.logbook, (key, old_entry, new_entry) => {
    old_entry is none or (new_entry is none and not after.parties.has(key.0))
  })
}
