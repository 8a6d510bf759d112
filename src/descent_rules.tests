// These break each rule on purpose, with the samples and helpers in state.tests.
import ../share/cave { Lane, Ledge, Move }
import ../share/code { sturdy_code }
import ../share/flips { one_of_each }
import ../share/leg { Leg }
import ../share/tugs { all_short, written }
import ./descent { after_actions, signalled, straight_down }
import ./state { broken_rule, edit_party, Entry, entry_for, in_camp, on_rope, rule_against_descent }
import ./waterfall { Signal }

test "a descent begins at the top of the planned cave, with four different patterns" {
  rule = "a descent begins at the top of the planned cave, with four different patterns"
  fresh = straight_down()
  expect rule_against_descent(in_camp(), "ann", fresh) is none
  for unfair in [
    after_actions(fresh, [:lower]),
    signalled(fresh),
    called_off("ann"),
    Descent { ..fresh, number: 2 },
    Descent { ..fresh, cave: :thunder },
    Descent { ..fresh, shaft: fresh.shaft[..3] },
    Descent { ..fresh, shaft: fresh.shaft + fresh.shaft[..1] },
  ] {
    expect rule_against_descent(in_camp(), "ann", unfair) == rule
  }

  (first, second) = (each(Action.all), each(Action.all))
  var camp = in_camp()
  _ = camp.parties.update("moles", moles => {
    for place, tug in sturdy_code().pattern_for(first) {
      moles.plan.code.set_tug(second, place, tug)
    }
  })

  expect rule_against_descent(camp, "ann", fresh) == if first == second { none } else { some(rule) }
}

test "a descent begins in a shaft that can be descended without a bump" {
  gaps: List<Lane> = each([], [4])
  shaft = [Ledge { gaps: [0] }, Ledge { gaps }, Ledge { gaps: [2] }, Ledge { gaps: [2] }]
  expect rule_against_descent(in_camp(), "ann", Descent { ..straight_down(), shaft })
    == "a descent begins in a shaft that can be descended without a bump"
}

fn rule_against_step(was: Descent, user_id: Str, next: Descent) -> Text? {
  rule_against_descent(on_rope(was), user_id, next)
}

test "nobody rewrites a descent" {
  waiting = signalled(after_actions(straight_down(), [:lower]))
  var rewritten = copy waiting
  match each("shaft", "turn", "signal", "taken back") {
    "shaft" => rewritten.shaft[3].gaps.push(4)
    "turn" => rewritten.turns[0].taken = :hold
    "signal" => if edit rewritten.pull is some(pull) {
      pull.signal = Signal { sent: all_short, heard: all_short }
    }
    else => rewritten.pull = none
  }

  rule = "nobody rewrites a descent"
  expect rule_against_step(waiting, each("bo", "cy"), rewritten) == rule
  expect broken_rule(on_rope(), "bo", current => current.underway.remove("moles")) == rule
}

test "a waterfall only flips a tug in a way that its place allows" {
  (sent, heard, is_allowed) = each(
    ("....", "....", true),
    ("....", "-...", false),
    ("----", ".---", false),
    ("....", ".-..", true),
    ("----", "-.--", false),
    ("....", "..-.", false),
    ("----", "--.-", true),
    ("....", "...-", true),
    ("----", "---.", true),
  )

  pull = Pull {
    signal: Signal { sent: written(sent), heard: written(heard) },
    arrived: Moment.epoch(),
  }

  leg = Leg { expedition: 1, stage: :first, waterfall: one_of_each }
  was = Descent { ..straight_down(), leg }
  expect rule_against_step(was, "cy", Descent { ..was, pull })
    == if is_allowed {
      none
    } else {
      some("a waterfall only flips a tug in a way that its place allows")
    }
}

test "only the explorer sends, and only the crew acts" {
  rule = "only the explorer sends, and only the crew acts"
  (sent, acted) = (picked([]), after_actions(straight_down(), [:lower]))
  expect rule_against_step(straight_down(), "cy", sent) is none
  expect rule_against_step(straight_down(), "bo", sent) == rule
  expect rule_against_step(picked([("ann", :lower)]), "bo", acted) is none
  expect rule_against_step(picked([("ann", :lower)]), "cy", acted) == rule
}

// A signal has arrived, and these people have picked.
fn picked(choices: [(Str, Action)]) -> Descent {
  var descent = signalled(straight_down())
  if edit descent.pull is some(pull) {
    pull.picks = choices.map(((member_id, choice)) => Pick { member_id, choice })
  }

  descent
}

fn dropped_after(waited: Duration, descent: Descent) -> Descent {
  var dropped = copy descent
  if edit dropped.pull is some(pull) { pull.picks_dropped = Moment.epoch() + waited }
  dropped
}

test "nobody outside a party picks, hauls or calls off" {
  rule = "nobody outside a party changes its descent"
  expect rule_against_step(picked([]), "mal", picked([("mal", :left)])) == rule
  expect rule_against_step(picked([]), "mal", after_actions(straight_down(), [:lower])) == rule
  expect rule_against_ending(straight_down(), "mal", entry_for(called_off("mal"))) == rule
}

test "nobody calls off a descent in someone else's name" {
  user_id = each("ann", "cy")
  expect rule_against_ending(straight_down(), user_id, entry_for(called_off(user_id))) is none
  expect rule_against_ending(straight_down(), user_id, entry_for(called_off("bo")))
    == "nobody calls off a descent in someone else's name"
}

test "nobody makes, changes or drops someone else's pick" {
  rule = "nobody makes, changes or drops someone else's pick"
  anns = picked([("ann", :left)])
  expect rule_against_step(picked([]), "ann", anns) is none
  expect rule_against_step(anns, "ann", picked([("ann", :hold)])) is none
  user_id = each("bo", "cy")
  expect rule_against_step(picked([]), user_id, anns) == rule
  expect rule_against_step(anns, user_id, picked([("ann", :hold)])) == rule
  expect rule_against_step(anns, user_id, picked([])) == rule
  expect rule_against_step(straight_down(), "cy", anns) == rule
}

test "nobody has two picks" {
  twice = picked([("bo", :left), ("bo", each(Action.left, Action.hold))])
  expect rule_against_step(picked([("bo", :left)]), "bo", twice) == "nobody has two picks"
}

test "only the crew has picks, so the explorer can't make one, and nobody leaves one behind" {
  rule = "only the crew has picks"
  expect rule_against_step(picked([]), "cy", picked([("cy", :left)])) == rule

  are_forgotten = each(true, false)
  refusal = broken_rule(on_rope(picked([("ann", :hold), ("bo", :left)])), "bo", current => {
    edit_party(edit current, moles => { moles.member_ids = ["ann", "cy"] })
    if are_forgotten {
      current.underway.put("moles", Private("cy", dropped_after(0s, picked([]))))
    }
  })

  expect refusal == if are_forgotten { none } else { some(rule) }
}

// Bo casts the deciding pick in a descent that has had these actions, and saves this move.
fn rule_against_move(shaft: [Ledge], earlier: [Action], taken: Action, move: Move) -> Text? {
  var was = signalled(after_actions(Descent { ..straight_down(), shaft }, earlier))
  was.pick(Pick { member_id: "ann", choice: taken }, 2)
  signal = was.pull?.signal else panic("one of two isn't a majority")
  rule_against_step(was, "bo", Descent {
    ..was,
    turns: was.turns + [Turn { signal, taken, move }],
    pull: none,
  })
}

test "a turn's move is what its action does at that place in the shaft" {
  rule = "a turn's move is what its action does at that place in the shaft"
  (open, blocked) = (Ledge { gaps: [2] }, Ledge { gaps: [4] })
  shaft = [open, blocked, open, open]
  through = Move { to: Spot { depth: 2 }, bump: none }
  stopped = Move { to: Spot { depth: 1, is_new: false }, bump: :ledge }
  expect rule_against_move(shaft, [:lower], :lower, stopped) is none
  expect rule_against_move(shaft, [:lower], :lower, through) == rule
  expect rule_against_move(shaft, [:lower], :lower, Move { ..stopped, bump: none }) == rule
  expect rule_against_move(shaft, [:lower], :hold, stopped) == rule
}

test "the lamp's last turn is lit, and the next can't be saved as if it were" {
  (shaft, lit) = (straight_down().shaft, Move { to: Spot { depth: 1 }, bump: none })
  (dark, holds) = (Move { ..lit, bump: :dark }, List.filled(18, Action.hold))
  rule = "a turn's move is what its action does at that place in the shaft"
  expect rule_against_move(shaft, holds[..17], :lower, lit) is none
  expect rule_against_move(shaft, holds[..17], :lower, dark) == rule
  expect rule_against_move(shaft, holds, :lower, dark) is none
  expect rule_against_move(shaft, holds, :lower, lit) == rule
}

const needs_hands = "the rope moves only on a majority, or on a leading pick after 20 seconds"

// Bo lowers the explorer after these picks, in a crew of four.
fn rule_against_lowering(
  choices: [(Str, Action)],
  waited: Duration,
  dropped: Duration? = none,
) -> Text? {
  was = picked(choices)
  var before = on_rope(if dropped is some(time) { dropped_after(time, was) } else { was })
  _ = before.parties.update("moles", moles => moles.member_ids.extend(["di", "ed"]))
  lowered = Private("cy", after_actions(straight_down(), [:lower]))
  broken_rule(before, "bo", current => current.underway.put("moles", lowered), waited: waited)
}

test "the rope moves only on a majority, or on a leading pick after 20 seconds" {
  expect rule_against_lowering([("ann", :lower), ("di", :lower)], 0s) is none
  expect rule_against_lowering([("ann", :lower)], 0s) == needs_hands
  expect rule_against_lowering([("ann", :lower), ("bo", :lower)], 0s) == needs_hands
  expect rule_against_lowering([("ann", :hold), ("di", :hold), ("ed", :hold)], each(0s, 20s))
    == needs_hands

  expect rule_against_lowering([("ann", :hold), ("bo", :lower)], 20s) is none
  expect rule_against_lowering([("ann", :hold), ("bo", :lower)], 19_999ms) == needs_hands
  expect rule_against_lowering([("ann", :hold), ("di", :hold), ("bo", :lower)], 20s) == needs_hands
  expect rule_against_lowering([("ann", :lower), ("bo", :hold)], 20s) == needs_hands
  expect rule_against_lowering([], 20s) == needs_hands
}

test "a haul waits for 20 seconds since the picks were dropped too, but a majority doesn't" {
  expect rule_against_lowering([("bo", :lower)], 45s, dropped: 25s) is none
  expect rule_against_lowering([("bo", :lower)], 44_999ms, dropped: 25s) == needs_hands
  expect rule_against_lowering([("ann", :lower), ("di", :lower)], 25s, dropped: 25s) is none

  // The clock may have been set back.
  expect rule_against_lowering([("bo", :lower)], 19s, dropped: -5s) == needs_hands
}

// Ann makes a change 25 seconds after the signal, which leaves these members and this descent.
fn rule_against_roster(was: Descent, member_ids: [Str], next: Descent) -> Text? {
  broken_rule(on_rope(was), "ann", current => {
    edit_party(edit current, moles => { moles.member_ids = member_ids.map(id => Text(id)) })
    if next != was { current.underway.put("moles", Private("cy", next)) }
  }, waited: 25s)
}

test "a departure drops the picks and starts the wait again, and nothing else restarts it" {
  rule = "a departure drops the picks and starts the wait again, and nothing else restarts it"
  was = each(picked([]), picked([("ann", :left)]), dropped_after(10s, picked([("ann", :left)])))
  restarted = dropped_after(25s, picked([]))
  expect rule_against_roster(was, ["ann", "cy"], restarted) is none
  for unfair in [
    was,
    picked([]),
    dropped_after(24s, picked([])),
    dropped_after(25s, picked([("ann", :left)])),
  ] {
    expect rule_against_roster(was, ["ann", "cy"], unfair) == rule
  }

  expect rule_against_roster(was, ["ann", "bo", "cy"], restarted) == rule
  expect rule_against_step(restarted, "bo", picked([])) == rule
}

test "a signal can't be backdated, when it's sent or later" {
  var backdated = picked([])
  if edit backdated.pull is some(pull) { pull.arrived = Moment.epoch() - 20s }
  rule = "a signal has the time at which it was sent"
  expect rule_against_step(straight_down(), "cy", backdated) == rule
  expect rule_against_step(picked([]), "bo", backdated) == rule
}

fn rule_against_ending(was: Descent, user_id: Str, entry: Entry) -> Text? {
  broken_rule(on_rope(was), user_id, current => {
    current.underway.remove("moles")
    current.logbook.put(("moles", 1), entry)
  })
}

fn called_off(by_id: Str) -> Descent { Descent { ..straight_down(), called_off_by: Text(by_id) } }

test "a descent that has ended doesn't go on" {
  (earlier, last) = each(
    ([Action.lower, :lower, :lower], Action.lower),
    ([Action.left, :lower, :lower], Action.lower),
  )
  var was = signalled(after_actions(straight_down(), earlier))
  was.pick(Pick { member_id: "ann", choice: last }, 2)
  ended = after_actions(straight_down(), earlier + [last])
  expect rule_against_ending(was, "bo", entry_for(ended)) is none
  expect rule_against_step(was, "bo", ended) == "a descent that has ended doesn't go on"
}

test "a logbook entry is the descent that was under way, with its code and its people" {
  rule = "a logbook entry is the descent that was under way, with its code and its people"
  entry = entry_for(called_off("bo"))
  for forged in [
    Entry { ..entry, code: Code {} },
    Entry { ..entry, explorer_id: "ann" },
    Entry { ..entry, crew_ids: ["bo"] },
    Entry { ..entry, ended: Moment.epoch() + 1s },
  ] {
    expect rule_against_ending(straight_down(), "bo", forged) == rule
  }

  // One is made up in camp, and another is slipped in beside a real one.
  expect broken_rule(
    in_camp(),
    each("bo", "mal"),
    current => current.logbook.put(("moles", 1), entry),
  ) == rule
  slipped_in = broken_rule(on_rope(), "bo", current => {
    current.underway.remove("moles")
    for number in 1..=2 { current.logbook.put(("moles", number), entry) }
  })

  expect slipped_in == rule
}

test "a loss can't go in the logbook as a win" {
  won = after_actions(straight_down(), [:lower, :lower, :lower, :lower])
  nearly_lost = signalled(after_actions(straight_down(), [:left, :lower, :lower]))
  expect rule_against_ending(nearly_lost, "bo", entry_for(won)) == "nobody rewrites a descent"
}

test "a descent goes in the logbook only when it ends" {
  (has_ended, is_removed) = (each(true, false), each(true, false))
  refusal = broken_rule(on_rope(), "bo", current => {
    if is_removed { current.underway.remove("moles") }
    current.logbook.put(
      ("moles", 1),
      entry_for(if has_ended { called_off("bo") } else { straight_down() }),
    )
  })

  rule = "a descent goes in the logbook only when it ends"
  expect refusal == if has_ended and is_removed { none } else { some(rule) }
}

test "nobody rewrites the logbook" {
  rule = "nobody rewrites the logbook"
  var before = in_camp()
  before.logbook.put(("moles", 1), entry_for(called_off("bo")))
  forged = Entry { ..entry_for(called_off("bo")), explorer_id: "ann" }
  expect broken_rule(before, "ann", current => current.logbook.put(("moles", 1), forged)) == rule
  expect broken_rule(before, "ann", current => current.logbook.remove(("moles", 1))) == rule
}
