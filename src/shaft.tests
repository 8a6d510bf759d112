import ../share/cave { move }
import ../share/code { Action }

// Tries every series of actions that has no bump, for as long as the lamp lasts.
fn has_clean_way_down(shaft: [Ledge], lamp: Int) -> Bool {
  var spots: List<Spot> = [Spot {}]
  for _ in 0..lamp {
    var next = List<Spot>()
    for spot in spots {
      for taken in Action.all {
        moved = move(shaft[spot.depth], spot, taken, true)
        if moved.bump is not none or next.has(moved.to) { continue }
        if moved.to.depth == shaft.size { return true }
        next.push(moved.to)
      }
    }

    spots = next
  }

  false
}

test "every shaft can be descended without a bump" (chosen: Cave, seed: u64) {
  shaft = carve(chosen, seed)
  expect shaft.size == chosen.ledges
  expect has_clean_way_down(shaft, chosen.lamp)
}

test "every shaft has both bats and loose rock, but not at the top" (chosen: Cave, seed: u64) {
  shaft = carve(chosen, seed)
  expect shaft[0].hazard is none
  expect shaft.any(ledge => ledge.hazard == some(:bats))
  expect shaft.any(ledge => ledge.hazard == some(:loose_rock))
}

test "shafts differ" { expect carve(:dripstone, 1) != carve(:dripstone, 2) }
