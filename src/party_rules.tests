// These break each rule on purpose, with the samples and helpers in state.tests.
import server/private_rows { Private }
import ./descent { straight_down }
import ./state { broken_rule, in_camp, Message, on_rope, rule_against_descent, rule_against_party }

test "nobody sets someone else's name" {
  expect broken_rule(in_camp(), "ann", current => current.names.put("ann", "Ann")) is none
  expect broken_rule(in_camp(), "bo", current => current.names.put("ann", "Ann"))
    == "nobody sets someone else's name"
}

test "nobody outside a party changes it, except by joining" {
  rule = "nobody outside a party changes it, except by joining"
  expect rule_against_party(in_camp(), "ann", moles => { moles.name = "Bats" }) is none
  expect rule_against_party(in_camp(), "mal", moles => { moles.name = "Bats" }) == rule
  expect broken_rule(in_camp(), "mal", current => current.parties.remove("moles")) == rule
  expect rule_against_party(in_camp(), "mal", moles => moles.member_ids.push("mal")) is none
}

test "nobody is put in a party by someone else" {
  expect rule_against_party(in_camp(), "ann", moles => moles.member_ids.push("mal"))
    == "nobody is put in a party by someone else"
}

test "a party has its host and up to seven others, and nobody twice" {
  rule = "a party has its host and up to seven others, and nobody twice"
  expect rule_against_party(in_camp(), "bo", moles => moles.member_ids.push("bo")) == rule
  expect rule_against_party(in_camp(), "ann", moles => { moles.host_id = "mal" }) == rule

  var camp = in_camp()
  for user_id in ["di", "ed", "flo", "gus", "hal"] {
    expect rule_against_party(camp, user_id, moles => moles.member_ids.push(user_id)) is none
    _ = camp.parties.update("moles", moles => moles.member_ids.push(user_id))
  }

  expect rule_against_party(camp, "ivy", moles => moles.member_ids.push("ivy")) == rule
}

test "only the host removes someone else" {
  rule = "only the host removes someone else"
  user_id = each("ann", "bo", "cy")
  expect rule_against_party(in_camp(), user_id, moles => { moles.member_ids = ["ann", "bo"] })
    == if user_id == "bo" { some(rule) } else { none }
  expect broken_rule(in_camp(), "bo", current => current.parties.remove("moles")) == rule
}

test "only the host changes the invitation" {
  user_id = each("ann", "bo", "cy")
  refusal = rule_against_party(in_camp(), user_id, moles => { moles.invitation = "AAAA-BBBB-CCCC" })
  expect refusal
    == if user_id == "ann" { none } else { some("only the host changes the invitation") }
}

test "nobody takes the host's place" {
  expect rule_against_party(in_camp(), "ann", moles => { moles.host_id = "bo" }) is none
  expect rule_against_party(in_camp(), "bo", moles => { moles.host_id = "bo" })
    == "nobody takes the host's place"
}

test "only the host names the explorer and chooses the cave" {
  rule = "only the host names the explorer and chooses the cave"
  user_id = each("ann", "bo")
  broken = if user_id == "ann" { none } else { some(rule) }
  expect rule_against_party(in_camp(), user_id, moles => { moles.plan.explorer_id = "bo" })
    == broken
  expect rule_against_party(in_camp(), user_id, moles => { moles.plan.cave = :thunder }) == broken
}

test "the code, the explorer and the cave lock when a descent begins" {
  rule = "the code, the explorer and the cave lock when a descent begins"
  is_underground = each(true, false)
  before = if is_underground { on_rope() } else { in_camp() }
  broken = if is_underground { some(rule) } else { none }
  expect rule_against_party(before, "bo", moles => moles.plan.code.set_tug(:hold, 0, :long))
    == broken
  expect rule_against_party(before, "ann", moles => { moles.plan.cave = :thunder }) == broken
}

test "the explorer changes nothing in the party from underground, even as its host" {
  is_underground = each(true, false)
  var before = if is_underground { on_rope() } else { in_camp() }
  _ = before.parties.update("moles", moles => { moles.host_id = "cy" })
  refusal = rule_against_party(
    before,
    "cy",
    moles => match each("crew", "host", "name", "invitation") {
      "crew" => moles.member_ids = ["ann", "cy"]
      "host" => moles.host_id = "bo"
      "name" => moles.name = "Swing left!"
      else => moles.invitation = "LEFT-LEFT"
    },
  )

  rule = "the explorer changes nothing in the party from underground"
  expect refusal == if is_underground { some(rule) } else { none }
}

test "an explorer's name doesn't change while they're underground" {
  (user_id, is_underground) = (each("bo", "cy"), each(true, false))
  var before = if is_underground { on_rope() } else { in_camp() }
  before.names.put(user_id, "Sam")
  expect broken_rule(before, user_id, current => current.names.put(user_id, "Sam")) is none

  rule = "an explorer's name doesn't change while they're underground"
  before.original_names.put(user_id, "Sam")
  expect broken_rule(before, user_id, current => current.names.put(user_id, "Swing left!"))
    == if is_underground and user_id == "cy" { some(rule) } else { none }
}

test "a party keeps the name that someone had when they left" {
  rule = "a party keeps the name that someone had when they left"
  var camp = in_camp()
  camp.names.put("bo", "Bo")
  saved: Text? = each(none, some("Bo"), some("A cheat"))
  refusal = broken_rule(camp, "bo", current => {
    _ = current.parties.update("moles", moles => { moles.member_ids = ["ann", "cy"] })
    if saved is some(name) { current.parting_names.put(("moles", "bo"), name) }
  })

  expect refusal == if saved == some("Bo") { none } else { some(rule) }

  user_id = each("ann", "mal")
  key = (Text("moles"), Text("mal"))
  camp.parting_names.put(key, "Mal")
  expect broken_rule(camp, user_id, current => current.parting_names.put(key, "A cheat")) == rule
  expect broken_rule(camp, user_id, current => current.parting_names.remove(key)) == rule
}

test "the name that someone had before their first change is kept" {
  rule = "the name that someone had before their first change is kept"
  var camp = in_camp()
  camp.names.put("mal", "Mal")
  saved: Text? = each(none, some("Mal"), some("A cheat"))
  refusal = broken_rule(camp, "mal", current => {
    current.names.put("mal", "A cheat")
    if saved is some(name) { current.original_names.put("mal", name) }
  })

  expect refusal == if saved == some("Mal") { none } else { some(rule) }

  camp.original_names.put("mal", "Malcolm")
  expect broken_rule(camp, "mal", current => current.original_names.put("mal", "Mal")) == rule
  expect broken_rule(camp, "mal", current => current.original_names.remove("mal")) == rule
}

test "only the host begins a descent" {
  expect rule_against_descent(in_camp(), "ann", straight_down()) is none
  expect rule_against_descent(in_camp(), each("bo", "mal"), straight_down())
    == "only the host begins a descent"
}

test "a descent has the explorer who was named, and a crew" {
  rule = "a descent has the explorer who was named, and a crew"
  row = Private("bo", straight_down())
  expect broken_rule(in_camp(), "ann", current => current.underway.put("moles", row)) == rule
  expect rule_against_party(on_rope(), "ann", moles => { moles.member_ids = ["ann", "cy"] }) is none
  expect rule_against_party(on_rope(), "ann", moles => { moles.member_ids = ["ann", "bo"] }) == rule

  // The host goes with the rest of the crew, so another rule objects unless Cy takes over.
  expect rule_against_party(on_rope(), "ann", moles => { moles.member_ids = ["cy"] })
    == "a party has its host and up to seven others, and nobody twice"
  expect rule_against_party(on_rope(), "ann", moles => {
    moles.member_ids = ["cy"]
    moles.host_id = "cy"
  }) == rule
}

fn rule_against_message(before: State, user_id: Str, speaker_id: Str) -> Text? {
  message = Message { speaker_id, words: "Go left!" }
  broken_rule(before, user_id, current => current.messages.put(("moles", "1"), message))
}

test "people speak only for themselves, in their own party, and not from underground" {
  rule = "people speak only for themselves, in their own party, and not from underground"
  expect rule_against_message(in_camp(), "cy", "cy") is none
  expect rule_against_message(on_rope(), "bo", "bo") is none
  expect rule_against_message(in_camp(), "bo", "cy") == rule
  expect rule_against_message(in_camp(), "mal", "mal") == rule
  expect rule_against_message(on_rope(), "cy", "cy") == rule
}

test "no message is rewritten, or dropped by someone who is out of earshot" {
  rule = "no message is rewritten, or dropped by someone who is out of earshot"
  var before = on_rope()
  before.messages.put(("moles", "1"), Message { speaker_id: "ann", words: "Go right!" })
  expect rule_against_message(before, "bo", "bo") == rule

  user_id = each("bo", "cy", "mal")
  expect broken_rule(before, user_id, current => current.messages.remove(("moles", "1")))
    == if user_id == "bo" { none } else { some(rule) }
}
