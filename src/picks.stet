// How a crew of several comes to one action.
import ../share/code { Action }

pub data Pick { member_id: Text, choice: Action }

// A person's new pick replaces their earlier one.
pub fn with_pick(picks: [Pick], pick: Pick) -> List<Pick> {
  claim result.count(it => it.member_id == pick.member_id) == 1
  claim result.filter(it => it.member_id != pick.member_id)
    == picks.filter(it => it.member_id != pick.member_id)
  claim result.count(it => it.choice == pick.choice)
    == 1 + picks.filter(it => it.member_id != pick.member_id).count(it => it.choice == pick.choice)
  claim every kept in result {
    kept == pick or (kept.member_id != pick.member_id and picks.has(kept))
  }

  var updated = picks.filter(it => it.member_id != pick.member_id)
  updated.push(pick)
  updated
}

fn hands_on(picks: [Pick], choice: Action) -> Int { picks.count(pick => pick.choice == choice) }

pub fn has_majority(picks: [Pick], choice: Action, crew_size: Int) -> Bool {
  hands_on(picks, choice) * 2 > crew_size
}

// Returns this person's pick, if no other action has more hands on it.
pub fn leading_pick(picks: [Pick], member_id: Str) -> Action? {
  own = try picks.first_where(pick => pick.member_id == member_id)
  is_leading = Action.all.all(other => hands_on(picks, other) <= hands_on(picks, own.choice))
  if is_leading { own.choice } else { none }
}
