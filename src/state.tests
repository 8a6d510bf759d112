// The samples and helpers for testing `State.rules`. Each file of rules has tests beside it that
// break them on purpose. The mutations never do, so nothing else would notice if a rule were
// weakened or removed.
import ../share/code { sturdy_code }
import ./descent { straight_down }
import ./party { Plan }

// Ann hosts a party, which Bo and Cy are in. Cy is its explorer, and Mal is a stranger.
pub fn in_camp() -> State {
  var sample = State {}
  sample.parties.insert("moles", Party {
    name: "Moles",
    invitation: "K7QM-2X9D",
    host_id: "ann",
    member_ids: ["ann", "bo", "cy"],
    plan: Plan { code: sturdy_code(), explorer_id: "cy" },
  })

  sample
}

pub fn on_rope(descent: Descent = straight_down()) -> State {
  var sample = in_camp()
  sample.underway.put("moles", Private("cy", descent))
  sample
}

pub fn entry_for(descent: Descent) -> Entry {
  Entry {
    descent,
    code: sturdy_code(),
    explorer_id: "cy",
    crew_ids: ["ann", "bo"],
    ended: Moment.epoch(),
  }
}

// Returns the name of the rule that refuses a change. With so many rules, a test that only saw a
// refusal could pass because of another one.
pub fn broken_rule(
  before: State,
  user_id: Str,
  make_edit: fn(edit State),
  waited: Duration = 0s,
) -> Text? {
  var after = copy before, tx = saved_state.fake_tx(user_id, Moment.epoch() + waited)
  make_edit(edit after)
  saved_state.run_rules(before, after, edit tx)
  tx.broken_rule.map(broken => "{broken.text()}")
}

pub fn rule_against_party(before: State, user_id: Str, make_edit: fn(edit Party)) -> Text? {
  broken_rule(before, user_id, current => edit_party(edit current, make_edit))
}

// This also saves a parting name for whoever goes. Nobody in the samples has a name.
pub fn edit_party(edit current: State, make_edit: fn(edit Party)) {
  var moles = current.parties.get("moles") else panic("the sample has it")
  member_ids = copy moles.member_ids
  make_edit(edit moles)
  for id in member_ids {
    if not moles.has(id) { current.parting_names.put(("moles", id), "") }
  }

  current.parties.put("moles", moles)
}

// The user saves this as the descent that Cy is on.
pub fn rule_against_descent(before: State, user_id: Str, descent: Descent) -> Text? {
  broken_rule(before, user_id, current => current.underway.put("moles", Private("cy", descent)))
}

test "a change that breaks several rules is refused in the name of the first" {
  refusal = broken_rule(in_camp(), "bo", current => {
    edit_party(edit current, moles => { moles.host_id = "bo" })
    current.names.put("ann", "Bo")
  })

  expect refusal == "nobody sets someone else's name"
}
