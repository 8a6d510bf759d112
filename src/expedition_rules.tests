// These break each rule on purpose, with the samples and helpers in state.tests.
import ../share/cave { Ledge }
import ../share/flips { all_wild, half_wild, one_of_each }
import ./descent { after_actions, Descent, signalled, straight_down }
import ./expedition { PlayedLeg }
import ./picks { Pick }
import ./state {
  broken_rule, entry_for, in_camp, on_rope, rule_against_descent, rule_against_party,
}

const fresh = Expedition { number: 1, waterfall: one_of_each }
const abandoned = Expedition { ..fresh, waterfall: none }

fn with_expedition(sample: State, expedition: Expedition) -> State {
  var changed = copy sample
  changed.expeditions.put("moles", expedition)
  changed
}

fn rule_against_expedition(before: State, user_id: Str, next: Expedition) -> Text? {
  broken_rule(before, user_id, current => current.expeditions.put("moles", next))
}

test "only the host starts or abandons an expedition, and only in camp" {
  rule = "only the host starts or abandons an expedition, and only in camp"
  expect rule_against_expedition(in_camp(), "ann", fresh) is none
  expect rule_against_expedition(in_camp(), each("bo", "mal"), fresh) == rule
  expect rule_against_expedition(on_rope(), "ann", fresh) == rule

  started = with_expedition(in_camp(), fresh)
  expect rule_against_expedition(started, "ann", abandoned) is none
  expect rule_against_expedition(started, "bo", abandoned) == rule
  expect rule_against_expedition(with_expedition(on_rope(), fresh), "ann", abandoned) == rule
  expect broken_rule(started, "ann", current => current.expeditions.remove("moles")) == rule
}

test "in camp, an expedition is only abandoned, or started afresh once the last is over" {
  rule = "in camp, an expedition is only abandoned, or started afresh once the last is over"
  (started, over) = (with_expedition(in_camp(), fresh), with_expedition(in_camp(), abandoned))
  second = Expedition { ..fresh, number: 2 }
  expect rule_against_expedition(over, "ann", second) is none
  expect rule_against_expedition(started, "ann", second) == rule
  expect rule_against_expedition(over, "ann", fresh) == rule
  expect rule_against_expedition(over, "ann", Expedition { ..second, waterfall: all_wild }) == rule

  redrawn = Expedition { ..fresh, waterfall: [:wild, :steady, :clips, :clips] }
  expect rule_against_expedition(started, "ann", redrawn) == rule
}

test "nobody chooses the cave during an expedition" {
  is_over = each(true, false)
  before = with_expedition(in_camp(), if is_over { abandoned } else { fresh })
  expect rule_against_party(before, "ann", moles => { moles.plan.cave = :thunder })
    == if is_over { none } else { some("nobody chooses the cave during an expedition") }
}

const first_leg = Leg { expedition: 1, stage: :first, waterfall: one_of_each }

fn down(leg: Leg?) -> Descent { Descent { ..straight_down(), leg } }

test "on an expedition every descent is the leg that has come up, and otherwise none is a leg" {
  rule = "on an expedition every descent is the leg that has come up, and otherwise none is a leg"
  started = with_expedition(in_camp(), fresh)
  expect rule_against_descent(started, "ann", down(first_leg)) is none
  for unfair in [
    none,
    some(Leg { ..first_leg, waterfall: all_wild }),
    some(Leg { ..first_leg, expedition: 2 }),
  ] {
    expect rule_against_descent(started, "ann", down(unfair)) == rule
  }

  over = each(in_camp(), with_expedition(in_camp(), abandoned))
  expect rule_against_descent(over, "ann", down(first_leg)) == rule
}

test "a leg begins in its own cave, and keeps its waterfall" {
  var started = with_expedition(in_camp(), fresh)
  _ = started.parties.update("moles", moles => { moles.plan.cave = :thunder })
  shaft = straight_down().shaft + straight_down().shaft[..2]
  expect rule_against_descent(started, "ann", down(first_leg)) is none
  expect rule_against_descent(started, "ann", Descent { ..down(first_leg), cave: :thunder, shaft })
    == "a descent begins at the top of the planned cave, with four different patterns"
  expect rule_against_descent(on_rope(down(first_leg)), "bo", down(none))
    == "nobody rewrites a descent"
}

const two_stars = PlayedLeg { descent: 1, explorer_id: "cy", stars: 2 }

// Bo casts the deciding pick of a descent that's won with one bump, and saves this expedition.
fn rule_against_scoring(leg: Leg?, next: Expedition) -> Text? {
  nearly = after_actions(down(leg), [:left, :lower, :right, :lower, :lower, :lower])
  var was = signalled(nearly)
  was.pick(Pick { member_id: "ann", choice: :lower }, 2)
  broken_rule(with_expedition(on_rope(was), fresh), "bo", current => {
    current.underway.remove("moles")
    current.logbook.put(("moles", 1), entry_for(after_actions(nearly, [:lower])))
    current.expeditions.put("moles", next)
  })
}

test "a leg that ends earns its stars and brings up the next, and no other descent does" {
  rule = "a leg that ends earns its stars and brings up the next, and no other descent does"
  scored = Expedition { ..fresh, played: [two_stars], waterfall: half_wild }
  expect rule_against_scoring(first_leg, scored) is none
  expect rule_against_scoring(none, scored) == rule
  for unfair in [
    fresh,
    Expedition { ..scored, played: [PlayedLeg { ..two_stars, stars: 3 }] },
    Expedition { ..scored, played: [PlayedLeg { ..two_stars, explorer_id: "bo" }] },
    Expedition { ..scored, played: [PlayedLeg { ..two_stars, descent: 2 }] },
    Expedition { ..scored, played: List.filled(3, two_stars), waterfall: none },
    Expedition { ..scored, waterfall: one_of_each },
    Expedition { ..scored, waterfall: none },
    Expedition { ..scored, earlier_best: 9 },
    Expedition { ..scored, number: 2 },
  ] {
    expect rule_against_scoring(first_leg, unfair) == rule
  }
}

test "a new expedition starts with no stars, and with the best of those that were finished" {
  rule = "in camp, an expedition is only abandoned, or started afresh once the last is over"
  (legs, earlier_best, best) = each(
    (2, some(5), some(5)),
    (2, none, none),
    (3, some(5), some(6)),
    (3, some(7), some(7)),
    (3, none, some(6)),
  )

  last = Expedition { ..abandoned, played: List.filled(legs, two_stars), earlier_best }
  (before, next) = (with_expedition(in_camp(), last), Expedition { ..fresh, number: 2 })
  for carried in [none, some(4), some(5), some(6), some(7)] {
    has_fallen = (carried else 0) < (best else 0)
    expect rule_against_expedition(before, "ann", Expedition { ..next, earlier_best: carried })
      == if carried == best {
        none
      } else if has_fallen {
        some("a party's best never falls")
      } else {
        some(rule)
      }
  }

  head_start = Expedition { ..next, earlier_best: best, played: [two_stars], waterfall: half_wild }
  expect rule_against_expedition(before, "ann", head_start) == rule
}

test "a leg doesn't begin with whoever explored the one before it" {
  explorer_id = each("bo", "cy")
  played = [PlayedLeg { ..two_stars, explorer_id }]
  before = with_expedition(in_camp(), Expedition { ..fresh, played, waterfall: half_wild })
  leg = Leg { ..first_leg, stage: :second, waterfall: half_wild }
  second = Descent { ..down(leg), cave: :thunder, shaft: List.filled(6, Ledge { gaps: [2] }) }
  expect rule_against_descent(before, "ann", second)
    == if explorer_id == "bo" {
      none
    } else {
      some("a leg doesn't begin with whoever explored the one before it")
    }

  over = with_expedition(in_camp(), Expedition { ..abandoned, played })
  expect rule_against_descent(over, "ann", down(none)) is none
}
