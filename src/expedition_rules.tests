// As in state.tests, these break each rule on purpose.
import ../share/flips { all_wild, one_of_each }
import ./state { broken_rule, in_camp, on_rope, rule_against_party }

const fresh = Expedition { number: 1, waterfall: one_of_each }
const abandoned = Expedition { ..fresh, waterfall: none }

fn with_expedition(sample: State, expedition: Expedition) -> State {
  var changed = copy sample
  changed.expeditions.put("moles", expedition)
  changed
}

fn rule_against(before: State, user_id: Str, next: Expedition) -> Text? {
  broken_rule(before, user_id, current => current.expeditions.put("moles", next))
}

test "only the host starts or abandons an expedition, and only in camp" {
  rule = "only the host starts or abandons an expedition, and only in camp"
  expect rule_against(in_camp(), "ann", fresh) is none
  expect rule_against(in_camp(), each("bo", "mal"), fresh) == rule
  expect rule_against(on_rope(), "ann", fresh) == rule

  started = with_expedition(in_camp(), fresh)
  expect rule_against(started, "ann", abandoned) is none
  expect rule_against(started, "bo", abandoned) == rule
  expect rule_against(with_expedition(on_rope(), fresh), "ann", abandoned) == rule
  expect broken_rule(started, "ann", current => current.expeditions.remove("moles")) == rule
}

test "in camp, an expedition is only abandoned, or started afresh once the last is over" {
  rule = "in camp, an expedition is only abandoned, or started afresh once the last is over"
  (started, over) = (with_expedition(in_camp(), fresh), with_expedition(in_camp(), abandoned))
  second = Expedition { ..fresh, number: 2 }
  expect rule_against(over, "ann", second) is none
  expect rule_against(started, "ann", second) == rule
  expect rule_against(over, "ann", fresh) == rule
  expect rule_against(over, "ann", Expedition { ..second, waterfall: all_wild }) == rule

  redrawn = Expedition { ..fresh, waterfall: [:wild, :steady, :clips, :clips] }
  expect rule_against(started, "ann", redrawn) == rule
}

test "nobody chooses the cave during an expedition" {
  is_over = each(true, false)
  before = with_expedition(in_camp(), if is_over { abandoned } else { fresh })
  expect rule_against_party(before, "ann", moles => { moles.plan.cave = :thunder })
    == if is_over { none } else { some("nobody chooses the cave during an expedition") }
}
