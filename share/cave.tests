const plain = Ledge { gaps: [0, 3] }

fn settled(lane: Lane) -> Spot { Spot { depth: 1, lane, is_new: false } }

test "lowering passes through a gap, and hits the ledge anywhere else" {
  gap: Lane = each(0, 3)
  expect move(plain, settled(gap), :lower, true)
    == Move { to: Spot { depth: 2, lane: gap }, bump: none }
  on_rock = settled(each(1, 2, 4))
  expect move(plain, on_rock, :lower, true) == Move { to: on_rock, bump: :ledge }
}

test "a swing moves one lane, unless there's a wall" {
  expect move(plain, settled(1), :left, true) == Move { to: settled(0), bump: none }
  expect move(plain, settled(3), :right, true) == Move { to: settled(4), bump: none }
  expect move(plain, settled(0), :left, true) == Move { to: settled(0), bump: :wall }
  expect move(plain, settled(4), :right, true) == Move { to: settled(4), bump: :wall }
}

test "bats bump anything but a hold, and then they're gone" {
  (roost, arrived) = (Ledge { ..plain, hazard: :bats }, Spot { depth: 1, lane: 3 })
  expect move(roost, arrived, :hold, true) == Move { to: settled(3), bump: none }
  taken = each(Action.lower, Action.left, Action.right)
  expect move(roost, arrived, taken, true) == Move { to: settled(3), bump: :bats }
  expect move(roost, settled(3), taken, true).bump is none
}

test "loose rock bumps only a hold, however long the explorer has been there" {
  (crumbling, spot) =
    (Ledge { ..plain, hazard: :loose_rock }, Spot { lane: 3, is_new: each(true, false) })
  expect move(crumbling, spot, :hold, true).bump == some(:falling_rock)
  expect move(crumbling, spot, each(Action.lower, Action.left, Action.right), true).bump is none
  expect move(plain, spot, :hold, true).bump is none
}

test "in the dark an explorer still moves, but is bumped" {
  expect move(plain, settled(3), :lower, false)
    == Move { to: Spot { depth: 2, lane: 3 }, bump: :dark }
}
