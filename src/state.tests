// These tests break each rule in `State.rules` on purpose. The mutations never do, so nothing else
// would notice if a rule were weakened or removed.
import ../share/cave { Lane, Ledge, Move, Spot }
import ../share/code { Action, sturdy_code }
import ../share/tugs { all_short }
import ./descent { after_actions, signalled, straight_down, Turn }
import ./party { Plan }
import ./picks { Pick }
import ./waterfall

// Ann hosts a party, which Bo and Cy are in. Cy is its explorer, and Mal is a stranger.
pub fn in_camp() -> State {
  var sample = State {}
  sample.parties.insert("moles", Party {
    name: "Moles",
    invitation: "K7QM-2X9D",
    host_id: "ann",
    member_ids: ["ann", "bo", "cy"],
    plan: Plan { code: sturdy_code(), explorer_id: "cy" },
  })

  sample
}

pub fn on_rope(descent: Descent = straight_down()) -> State {
  var sample = in_camp()
  sample.underway.put("moles", Private("cy", descent))
  sample
}

// Returns the name of the rule that refuses a change. With so many rules, a test that only saw a
// refusal could pass because of another one.
pub fn broken_rule(
  before: State,
  user_id: Str,
  make_edit: fn(edit State),
  waited: Duration = 0s,
) -> Text? {
  var after = copy before, tx = saved_state.fake_tx(user_id, Moment.epoch() + waited)
  make_edit(edit after)
  saved_state.run_rules(before, after, edit tx)
  tx.broken_rule.map(broken => "{broken.text()}")
}

pub fn rule_against_party(before: State, user_id: Str, make_edit: fn(edit Party)) -> Text? {
  broken_rule(before, user_id, current => edit_party(edit current, make_edit))
}

// This also saves a parting name for whoever goes. Nobody in the samples has a name.
fn edit_party(edit current: State, make_edit: fn(edit Party)) {
  var moles = current.parties.get("moles") else panic("the sample has it")
  member_ids = copy moles.member_ids
  make_edit(edit moles)
  for id in member_ids {
    if not moles.has(id) { current.parting_names.put(("moles", id), "") }
  }

  current.parties.put("moles", moles)
}

// The user saves this as the descent that Cy is on.
pub fn rule_against_descent(before: State, user_id: Str, descent: Descent) -> Text? {
  broken_rule(before, user_id, current => current.underway.put("moles", Private("cy", descent)))
}

test "nobody sets someone else's name" {
  expect broken_rule(in_camp(), "ann", current => current.names.put("ann", "Ann")) is none
  expect broken_rule(in_camp(), "bo", current => current.names.put("ann", "Ann"))
    == "nobody sets someone else's name"
}

test "nobody outside a party changes it, except by joining" {
  rule = "nobody outside a party changes it, except by joining"
  expect rule_against_party(in_camp(), "ann", moles => { moles.name = "Bats" }) is none
  expect rule_against_party(in_camp(), "mal", moles => { moles.name = "Bats" }) == rule
  expect broken_rule(in_camp(), "mal", current => current.parties.remove("moles")) == rule
  expect rule_against_party(in_camp(), "mal", moles => moles.member_ids.push("mal")) is none
}

test "nobody is put in a party by someone else" {
  expect rule_against_party(in_camp(), "ann", moles => moles.member_ids.push("mal"))
    == "nobody is put in a party by someone else"
}

test "a party has its host and up to seven others, and nobody twice" {
  rule = "a party has its host and up to seven others, and nobody twice"
  expect rule_against_party(in_camp(), "bo", moles => moles.member_ids.push("bo")) == rule
  expect rule_against_party(in_camp(), "ann", moles => { moles.host_id = "mal" }) == rule

  var camp = in_camp()
  for user_id in ["di", "ed", "flo", "gus", "hal"] {
    expect rule_against_party(camp, user_id, moles => moles.member_ids.push(user_id)) is none
    _ = camp.parties.update("moles", moles => moles.member_ids.push(user_id))
  }

  expect rule_against_party(camp, "ivy", moles => moles.member_ids.push("ivy")) == rule
}

test "only the host removes someone else" {
  rule = "only the host removes someone else"
  user_id = each("ann", "bo", "cy")
  expect rule_against_party(in_camp(), user_id, moles => { moles.member_ids = ["ann", "bo"] })
    == if user_id == "bo" { some(rule) } else { none }
  expect broken_rule(in_camp(), "bo", current => current.parties.remove("moles")) == rule
}

test "only the host changes the invitation" {
  user_id = each("ann", "bo", "cy")
  refusal = rule_against_party(in_camp(), user_id, moles => { moles.invitation = "AAAA-BBBB-CCCC" })
  expect refusal
    == if user_id == "ann" { none } else { some("only the host changes the invitation") }
}

test "nobody takes the host's place" {
  expect rule_against_party(in_camp(), "ann", moles => { moles.host_id = "bo" }) is none
  expect rule_against_party(in_camp(), "bo", moles => { moles.host_id = "bo" })
    == "nobody takes the host's place"
}

test "only the host names the explorer and chooses the cave" {
  rule = "only the host names the explorer and chooses the cave"
  user_id = each("ann", "bo")
  broken = if user_id == "ann" { none } else { some(rule) }
  expect rule_against_party(in_camp(), user_id, moles => { moles.plan.explorer_id = "bo" })
    == broken
  expect rule_against_party(in_camp(), user_id, moles => { moles.plan.cave = :thunder }) == broken
}

test "the code, the explorer and the cave lock when a descent begins" {
  rule = "the code, the explorer and the cave lock when a descent begins"
  is_underground = each(true, false)
  before = if is_underground { on_rope() } else { in_camp() }
  broken = if is_underground { some(rule) } else { none }
  expect rule_against_party(before, "bo", moles => moles.plan.code.set_tug(:hold, 0, :long))
    == broken
  expect rule_against_party(before, "ann", moles => { moles.plan.cave = :thunder }) == broken
}

test "the explorer changes nothing in the party from underground, even as its host" {
  is_underground = each(true, false)
  var before = if is_underground { on_rope() } else { in_camp() }
  _ = before.parties.update("moles", moles => { moles.host_id = "cy" })
  refusal = rule_against_party(
    before,
    "cy",
    moles => match each("crew", "host", "name", "invitation") {
      "crew" => moles.member_ids = ["ann", "cy"]
      "host" => moles.host_id = "bo"
      "name" => moles.name = "Swing left!"
      else => moles.invitation = "LEFT-LEFT"
    },
  )

  rule = "the explorer changes nothing in the party from underground"
  expect refusal == if is_underground { some(rule) } else { none }
}

test "an explorer's name doesn't change while they're underground" {
  (user_id, is_underground) = (each("bo", "cy"), each(true, false))
  var before = if is_underground { on_rope() } else { in_camp() }
  before.names.put(user_id, "Sam")
  expect broken_rule(before, user_id, current => current.names.put(user_id, "Sam")) is none

  rule = "an explorer's name doesn't change while they're underground"
  before.original_names.put(user_id, "Sam")
  expect broken_rule(before, user_id, current => current.names.put(user_id, "Swing left!"))
    == if is_underground and user_id == "cy" { some(rule) } else { none }
}

test "a party keeps the name that someone had when they left" {
  rule = "a party keeps the name that someone had when they left"
  var camp = in_camp()
  camp.names.put("bo", "Bo")
  saved: Text? = each(none, some("Bo"), some("A cheat"))
  refusal = broken_rule(camp, "bo", current => {
    _ = current.parties.update("moles", moles => { moles.member_ids = ["ann", "cy"] })
    if saved is some(name) { current.parting_names.put(("moles", "bo"), name) }
  })

  expect refusal == if saved == some("Bo") { none } else { some(rule) }

  user_id = each("ann", "mal")
  key = (Text("moles"), Text("mal"))
  camp.parting_names.put(key, "Mal")
  expect broken_rule(camp, user_id, current => current.parting_names.put(key, "A cheat")) == rule
  expect broken_rule(camp, user_id, current => current.parting_names.remove(key)) == rule
}

test "the name that someone had before their first change is kept" {
  rule = "the name that someone had before their first change is kept"
  var camp = in_camp()
  camp.names.put("mal", "Mal")
  saved: Text? = each(none, some("Mal"), some("A cheat"))
  refusal = broken_rule(camp, "mal", current => {
    current.names.put("mal", "A cheat")
    if saved is some(name) { current.original_names.put("mal", name) }
  })

  expect refusal == if saved == some("Mal") { none } else { some(rule) }

  camp.original_names.put("mal", "Malcolm")
  expect broken_rule(camp, "mal", current => current.original_names.put("mal", "Mal")) == rule
  expect broken_rule(camp, "mal", current => current.original_names.remove("mal")) == rule
}

test "only the host begins a descent" {
  expect rule_against_descent(in_camp(), "ann", straight_down()) is none
  expect rule_against_descent(in_camp(), each("bo", "mal"), straight_down())
    == "only the host begins a descent"
}

test "a descent has the explorer who was named, and a crew" {
  rule = "a descent has the explorer who was named, and a crew"
  row = Private("bo", straight_down())
  expect broken_rule(in_camp(), "ann", current => current.underway.put("moles", row)) == rule
  expect rule_against_party(on_rope(), "ann", moles => { moles.member_ids = ["ann", "cy"] }) is none
  expect rule_against_party(on_rope(), "ann", moles => { moles.member_ids = ["ann", "bo"] }) == rule

  // The host goes with the rest of the crew, so another rule objects unless Cy takes over.
  expect rule_against_party(on_rope(), "ann", moles => { moles.member_ids = ["cy"] })
    == "a party has its host and up to seven others, and nobody twice"
  expect rule_against_party(on_rope(), "ann", moles => {
    moles.member_ids = ["cy"]
    moles.host_id = "cy"
  }) == rule
}

test "a descent begins at the top of the planned cave, with four different patterns" {
  rule = "a descent begins at the top of the planned cave, with four different patterns"
  fresh = straight_down()
  expect rule_against_descent(in_camp(), "ann", fresh) is none
  for unfair in [
    after_actions(fresh, [:lower]),
    signalled(fresh),
    called_off("ann"),
    Descent { ..fresh, number: 2 },
    Descent { ..fresh, cave: :thunder },
    Descent { ..fresh, shaft: fresh.shaft[..3] },
    Descent { ..fresh, shaft: fresh.shaft + fresh.shaft[..1] },
  ] {
    expect rule_against_descent(in_camp(), "ann", unfair) == rule
  }

  (first, second) = (each(Action.all), each(Action.all))
  var camp = in_camp()
  _ = camp.parties.update("moles", moles => {
    for place, tug in sturdy_code().pattern_for(first) {
      moles.plan.code.set_tug(second, place, tug)
    }
  })

  expect rule_against_descent(camp, "ann", fresh) == if first == second { none } else { some(rule) }
}

test "a descent begins in a shaft that can be descended without a bump" {
  gaps: List<Lane> = each([], [4])
  shaft = [Ledge { gaps: [0] }, Ledge { gaps }, Ledge { gaps: [2] }, Ledge { gaps: [2] }]
  expect rule_against_descent(in_camp(), "ann", Descent { ..straight_down(), shaft })
    == "a descent begins in a shaft that can be descended without a bump"
}

fn rule_against_step(was: Descent, user_id: Str, next: Descent) -> Text? {
  rule_against_descent(on_rope(was), user_id, next)
}

test "nobody rewrites a descent" {
  waiting = signalled(after_actions(straight_down(), [:lower]))
  var rewritten = copy waiting
  match each("shaft", "turn", "signal", "taken back") {
    "shaft" => rewritten.shaft[3].gaps.push(4)
    "turn" => rewritten.turns[0].taken = :hold
    "signal" => if edit rewritten.pull is some(pull) {
      pull.signal = waterfall.Signal { sent: all_short, heard: all_short }
    }
    else => rewritten.pull = none
  }

  rule = "nobody rewrites a descent"
  expect rule_against_step(waiting, each("bo", "cy"), rewritten) == rule
  expect broken_rule(on_rope(), "bo", current => current.underway.remove("moles")) == rule
}

test "only the explorer sends, and only the crew acts" {
  rule = "only the explorer sends, and only the crew acts"
  (sent, acted) = (picked([]), after_actions(straight_down(), [:lower]))
  expect rule_against_step(straight_down(), "cy", sent) is none
  expect rule_against_step(straight_down(), "bo", sent) == rule
  expect rule_against_step(picked([("ann", :lower)]), "bo", acted) is none
  expect rule_against_step(picked([("ann", :lower)]), "cy", acted) == rule
}

// A signal has arrived, and these people have picked.
fn picked(choices: [(Str, Action)]) -> Descent {
  var descent = signalled(straight_down())
  if edit descent.pull is some(pull) {
    pull.picks = choices.map(((member_id, choice)) => Pick { member_id, choice })
  }

  descent
}

fn dropped_after(waited: Duration, descent: Descent) -> Descent {
  var dropped = copy descent
  if edit dropped.pull is some(pull) { pull.picks_dropped = Moment.epoch() + waited }
  dropped
}

test "nobody outside a party picks, hauls or calls off" {
  rule = "nobody outside a party changes its descent"
  expect rule_against_step(picked([]), "mal", picked([("mal", :left)])) == rule
  expect rule_against_step(picked([]), "mal", after_actions(straight_down(), [:lower])) == rule
  expect rule_against_ending(straight_down(), "mal", entry_for(called_off("mal"))) == rule
}

test "nobody calls off a descent in someone else's name" {
  user_id = each("ann", "cy")
  expect rule_against_ending(straight_down(), user_id, entry_for(called_off(user_id))) is none
  expect rule_against_ending(straight_down(), user_id, entry_for(called_off("bo")))
    == "nobody calls off a descent in someone else's name"
}

test "nobody makes, changes or drops someone else's pick" {
  rule = "nobody makes, changes or drops someone else's pick"
  anns = picked([("ann", :left)])
  expect rule_against_step(picked([]), "ann", anns) is none
  expect rule_against_step(anns, "ann", picked([("ann", :hold)])) is none
  user_id = each("bo", "cy")
  expect rule_against_step(picked([]), user_id, anns) == rule
  expect rule_against_step(anns, user_id, picked([("ann", :hold)])) == rule
  expect rule_against_step(anns, user_id, picked([])) == rule
  expect rule_against_step(straight_down(), "cy", anns) == rule
}

test "nobody has two picks" {
  twice = picked([("bo", :left), ("bo", each(Action.left, Action.hold))])
  expect rule_against_step(picked([("bo", :left)]), "bo", twice) == "nobody has two picks"
}

test "only the crew has picks, so the explorer can't make one, and nobody leaves one behind" {
  rule = "only the crew has picks"
  expect rule_against_step(picked([]), "cy", picked([("cy", :left)])) == rule

  are_forgotten = each(true, false)
  refusal = broken_rule(on_rope(picked([("ann", :hold), ("bo", :left)])), "bo", current => {
    edit_party(edit current, moles => { moles.member_ids = ["ann", "cy"] })
    if are_forgotten {
      current.underway.put("moles", Private("cy", dropped_after(0s, picked([]))))
    }
  })

  expect refusal == if are_forgotten { none } else { some(rule) }
}

// Bo casts the deciding pick in a descent that has had these actions, and saves this move.
fn rule_against_move(shaft: [Ledge], earlier: [Action], taken: Action, move: Move) -> Text? {
  var was = signalled(after_actions(Descent { ..straight_down(), shaft }, earlier))
  was.pick(Pick { member_id: "ann", choice: taken }, 2)
  signal = was.pull?.signal else panic("one of two isn't a majority")
  rule_against_step(was, "bo", Descent {
    ..was,
    turns: was.turns + [Turn { signal, taken, move }],
    pull: none,
  })
}

test "a turn's move is what its action does at that place in the shaft" {
  rule = "a turn's move is what its action does at that place in the shaft"
  (open, blocked) = (Ledge { gaps: [2] }, Ledge { gaps: [4] })
  shaft = [open, blocked, open, open]
  through = Move { to: Spot { depth: 2 }, bump: none }
  stopped = Move { to: Spot { depth: 1, is_new: false }, bump: :ledge }
  expect rule_against_move(shaft, [:lower], :lower, stopped) is none
  expect rule_against_move(shaft, [:lower], :lower, through) == rule
  expect rule_against_move(shaft, [:lower], :lower, Move { ..stopped, bump: none }) == rule
  expect rule_against_move(shaft, [:lower], :hold, stopped) == rule
}

test "the lamp's last turn is lit, and the next can't be saved as if it were" {
  (shaft, lit) = (straight_down().shaft, Move { to: Spot { depth: 1 }, bump: none })
  (dark, holds) = (Move { ..lit, bump: :dark }, List.filled(18, Action.hold))
  rule = "a turn's move is what its action does at that place in the shaft"
  expect rule_against_move(shaft, holds[..17], :lower, lit) is none
  expect rule_against_move(shaft, holds[..17], :lower, dark) == rule
  expect rule_against_move(shaft, holds, :lower, dark) is none
  expect rule_against_move(shaft, holds, :lower, lit) == rule
}

const needs_hands = "the rope moves only on a majority, or on a leading pick after 20 seconds"

// Bo lowers the explorer after these picks, in a crew of four.
fn rule_against_lowering(
  choices: [(Str, Action)],
  waited: Duration,
  dropped: Duration? = none,
) -> Text? {
  was = picked(choices)
  var before = on_rope(if dropped is some(time) { dropped_after(time, was) } else { was })
  _ = before.parties.update("moles", moles => moles.member_ids.extend(["di", "ed"]))
  lowered = Private("cy", after_actions(straight_down(), [:lower]))
  broken_rule(before, "bo", current => current.underway.put("moles", lowered), waited: waited)
}

test "the rope moves only on a majority, or on a leading pick after 20 seconds" {
  expect rule_against_lowering([("ann", :lower), ("di", :lower)], 0s) is none
  expect rule_against_lowering([("ann", :lower)], 0s) == needs_hands
  expect rule_against_lowering([("ann", :lower), ("bo", :lower)], 0s) == needs_hands
  expect rule_against_lowering([("ann", :hold), ("di", :hold), ("ed", :hold)], each(0s, 20s))
    == needs_hands

  expect rule_against_lowering([("ann", :hold), ("bo", :lower)], 20s) is none
  expect rule_against_lowering([("ann", :hold), ("bo", :lower)], 19_999ms) == needs_hands
  expect rule_against_lowering([("ann", :hold), ("di", :hold), ("bo", :lower)], 20s) == needs_hands
  expect rule_against_lowering([("ann", :lower), ("bo", :hold)], 20s) == needs_hands
  expect rule_against_lowering([], 20s) == needs_hands
}

test "a haul waits for 20 seconds since the picks were dropped too, but a majority doesn't" {
  expect rule_against_lowering([("bo", :lower)], 45s, dropped: 25s) is none
  expect rule_against_lowering([("bo", :lower)], 44_999ms, dropped: 25s) == needs_hands
  expect rule_against_lowering([("ann", :lower), ("di", :lower)], 25s, dropped: 25s) is none

  // The clock may have been set back.
  expect rule_against_lowering([("bo", :lower)], 19s, dropped: -5s) == needs_hands
}

// Ann makes a change 25 seconds after the signal, which leaves these members and this descent.
fn rule_against_roster(was: Descent, member_ids: [Str], next: Descent) -> Text? {
  broken_rule(on_rope(was), "ann", current => {
    edit_party(edit current, moles => { moles.member_ids = member_ids.map(id => Text(id)) })
    if next != was { current.underway.put("moles", Private("cy", next)) }
  }, waited: 25s)
}

test "a departure drops the picks and starts the wait again, and nothing else restarts it" {
  rule = "a departure drops the picks and starts the wait again, and nothing else restarts it"
  was = each(picked([]), picked([("ann", :left)]), dropped_after(10s, picked([("ann", :left)])))
  restarted = dropped_after(25s, picked([]))
  expect rule_against_roster(was, ["ann", "cy"], restarted) is none
  for unfair in [
    was,
    picked([]),
    dropped_after(24s, picked([])),
    dropped_after(25s, picked([("ann", :left)])),
  ] {
    expect rule_against_roster(was, ["ann", "cy"], unfair) == rule
  }

  expect rule_against_roster(was, ["ann", "bo", "cy"], restarted) == rule
  expect rule_against_step(restarted, "bo", picked([])) == rule
}

test "a signal can't be backdated, when it's sent or later" {
  var backdated = picked([])
  if edit backdated.pull is some(pull) { pull.arrived = Moment.epoch() - 20s }
  rule = "a signal has the time at which it was sent"
  expect rule_against_step(straight_down(), "cy", backdated) == rule
  expect rule_against_step(picked([]), "bo", backdated) == rule
}

fn rule_against_ending(was: Descent, user_id: Str, entry: Entry) -> Text? {
  broken_rule(on_rope(was), user_id, current => {
    current.underway.remove("moles")
    current.logbook.put(("moles", 1), entry)
  })
}

pub fn entry_for(descent: Descent) -> Entry {
  Entry {
    descent,
    code: sturdy_code(),
    explorer_id: "cy",
    crew_ids: ["ann", "bo"],
    ended: Moment.epoch(),
  }
}

fn called_off(by_id: Str) -> Descent { Descent { ..straight_down(), called_off_by: Text(by_id) } }

test "a descent that has ended doesn't go on" {
  (earlier, last) = each(
    ([Action.lower, :lower, :lower], Action.lower),
    ([Action.left, :lower, :lower], Action.lower),
  )
  var was = signalled(after_actions(straight_down(), earlier))
  was.pick(Pick { member_id: "ann", choice: last }, 2)
  ended = after_actions(straight_down(), earlier + [last])
  expect rule_against_ending(was, "bo", entry_for(ended)) is none
  expect rule_against_step(was, "bo", ended) == "a descent that has ended doesn't go on"
}

test "a logbook entry is the descent that was under way, with its code and its people" {
  rule = "a logbook entry is the descent that was under way, with its code and its people"
  entry = entry_for(called_off("bo"))
  for forged in [
    Entry { ..entry, code: Code {} },
    Entry { ..entry, explorer_id: "ann" },
    Entry { ..entry, crew_ids: ["bo"] },
    Entry { ..entry, ended: Moment.epoch() + 1s },
  ] {
    expect rule_against_ending(straight_down(), "bo", forged) == rule
  }

  // One is made up in camp, and another is slipped in beside a real one.
  expect broken_rule(
    in_camp(),
    each("bo", "mal"),
    current => current.logbook.put(("moles", 1), entry),
  ) == rule
  slipped_in = broken_rule(on_rope(), "bo", current => {
    current.underway.remove("moles")
    for number in 1..=2 { current.logbook.put(("moles", number), entry) }
  })

  expect slipped_in == rule
}

test "a loss can't go in the logbook as a win" {
  won = after_actions(straight_down(), [:lower, :lower, :lower, :lower])
  nearly_lost = signalled(after_actions(straight_down(), [:left, :lower, :lower]))
  expect rule_against_ending(nearly_lost, "bo", entry_for(won)) == "nobody rewrites a descent"
}

test "a descent goes in the logbook only when it ends" {
  (has_ended, is_removed) = (each(true, false), each(true, false))
  refusal = broken_rule(on_rope(), "bo", current => {
    if is_removed { current.underway.remove("moles") }
    current.logbook.put(
      ("moles", 1),
      entry_for(if has_ended { called_off("bo") } else { straight_down() }),
    )
  })

  rule = "a descent goes in the logbook only when it ends"
  expect refusal == if has_ended and is_removed { none } else { some(rule) }
}

test "nobody rewrites the logbook" {
  rule = "nobody rewrites the logbook"
  var before = in_camp()
  before.logbook.put(("moles", 1), entry_for(called_off("bo")))
  forged = Entry { ..entry_for(called_off("bo")), explorer_id: "ann" }
  expect broken_rule(before, "ann", current => current.logbook.put(("moles", 1), forged)) == rule
  expect broken_rule(before, "ann", current => current.logbook.remove(("moles", 1))) == rule
}

fn rule_against_message(before: State, user_id: Str, speaker_id: Str) -> Text? {
  message = Message { speaker_id, words: "Go left!" }
  broken_rule(before, user_id, current => current.messages.put(("moles", "1"), message))
}

test "people speak only for themselves, in their own party, and not from underground" {
  rule = "people speak only for themselves, in their own party, and not from underground"
  expect rule_against_message(in_camp(), "cy", "cy") is none
  expect rule_against_message(on_rope(), "bo", "bo") is none
  expect rule_against_message(in_camp(), "bo", "cy") == rule
  expect rule_against_message(in_camp(), "mal", "mal") == rule
  expect rule_against_message(on_rope(), "cy", "cy") == rule
}

test "no message is rewritten, or dropped by someone who is out of earshot" {
  rule = "no message is rewritten, or dropped by someone who is out of earshot"
  var before = on_rope()
  before.messages.put(("moles", "1"), Message { speaker_id: "ann", words: "Go right!" })
  expect rule_against_message(before, "bo", "bo") == rule

  user_id = each("bo", "cy", "mal")
  expect broken_rule(before, user_id, current => current.messages.remove(("moles", "1")))
    == if user_id == "bo" { none } else { some(rule) }
}
