// How a descent may change. `State.rules` asks each of these after every change, and lends them the
// means to look inside one.
import server/private_rows { Private, Reader }
import ./descent { Descent }
import ./state { State }

// Tests each descent that changed against what it became, which is in the logbook if it has ended.
// The rule's first argument is the explorer's id.
fn all_steps(
  before: State,
  after: State,
  read_as: fn(Str) -> Reader,
  rule: fn(Str, Descent, Descent) -> Bool,
) -> Bool {
  after.underway.all_changes(before.underway, (party_id, old_row, new_row) => {
    row = old_row else return true
    reader = read_as(row.owner)
    was = row.read(reader) else return false
    match new_row {
      some(next_row) => next_row.read(reader) is some(next) and rule(row.owner, was, next)
      none => after.logbook.get((party_id, was.number)) is some(entry)
        and rule(row.owner, was, entry.descent)
    }
  })
}

// The shaft stays as it was carved, and a signal stays as it was sent until it becomes a turn.
pub fn never_rewritten(before: State, after: State, read_as: fn(Str) -> Reader) -> Bool {
  all_steps(before, after, read_as, (_, was, next) => {
    is_same_course = (next.number, next.cave) == (was.number, was.cave) and next.shaft == was.shaft
    is_same_turn =
      next.turns == was.turns and (was.pull is none or next.pull?.signal == was.pull?.signal)
    is_same_course and (is_same_turn or is_one_turn_on(was, next))
  })
}

fn is_one_turn_on(was: Descent, next: Descent) -> Bool {
  (some(pull), some(turn)) = (was.pull, next.turns.last()) else return false
  next.turns[..next.turns.size - 1] == was.turns
    and turn.signal == pull.signal
    and next.pull is none
}

pub fn each_keeps_to_their_end(
  before: State,
  after: State,
  user_id: Str,
  read_as: fn(Str) -> Reader,
) -> Bool {
  all_steps(before, after, read_as, (explorer_id, was, next) => {
    has_sent = was.pull is none and next.pull is not none
    has_acted = next.turns.size != was.turns.size
    if user_id == explorer_id { not has_acted } else { not has_sent }
  })
}

// The whole party can read the logbook, so this is what keeps a descent's secrets until it ends.
pub fn logbook_waits_for_the_end(before: State, after: State) -> Bool {
  after.logbook.all_changes(before.logbook, (key, _, new_entry) => {
    entry = new_entry else return true
    entry.descent.outcome() is not none and not after.underway.has(key.0)
  })
}

pub fn logbook_is_fixed(before: State, after: State) -> Bool {
  after.logbook.all_changes(before.logbook, (key, old_entry, new_entry) => {
    old_entry is none or (new_entry is none and not after.parties.has(key.0))
  })
}
