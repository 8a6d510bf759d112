import ../share/tugs { written }
import ./descent { after_actions, straight_down }
import ./luck { flipping }

test "each end of the rope knows only its own end of a garbled signal" {
  var descent = straight_down()
  descent.send(written("...."), flipping(1), Moment.epoch())
  expect for_explorer(descent).sent == some(written("...."))
  expect for_crew(descent, "bo", Moment.epoch()).heard == some(written(".-.."))

  descent.pick(Pick { member_id: "bo", choice: :lower }, 1)
  expect for_explorer(descent).past[0].sent == written("....")
  expect for_crew(descent, "bo", Moment.epoch()).past[0].heard == written(".-..")
}

test "the lamp reaches three ledges ahead, and one when it's out" {
  expect for_explorer(straight_down()).ledges.size == 3
  expect for_explorer(after_actions(straight_down(), [:lower])).ledges.size == 4
  expect for_explorer(after_actions(straight_down(), [:lower, :lower])).ledges.size == 4
  expect for_explorer(after_actions(straight_down(), List.filled(18, Action.hold))).ledges.size == 1
}
