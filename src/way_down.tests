import ../share/cave { Hazard }

// Every gap is two swings from the last, which few seeds give.
fn zigzag(roost_count: Int) -> List<Ledge> {
  List.filled_by(Cave.maelstrom.ledges, depth => Ledge {
    gaps: [if depth % 2 == 0 { 0 } else { 2 }],
    hazard: if 1 <= depth <= roost_count { Hazard.bats } else { Hazard.loose_rock },
  })
}

test "the Maelstrom's worst shaft takes 27 turns, and the lamp is still lit" {
  descent = descend_carefully(:maelstrom, zigzag(3))
  expect descent.outcome() == some(:reached_bottom) and descent.bumps() == 0
  expect descent.turns.size == 27 and descent.lamp_left() == 1
}

test "a shaft that takes the lamp's last turn is fair, and one that needs more isn't" {
  expect descend_carefully(:maelstrom, zigzag(4)).lamp_left() == 0
  expect not is_fair(:maelstrom, zigzag(5))
}
