// Chosen luck, in place of the random numbers that the server would draw.
import ../share/cave { Cave }
import ../share/flips { all_wild, Waterfall }
import ../share/leg { Stage }
import ../share/tugs { all_short, flipped_at }
import ./waterfall { Roll, Surge }

// This flips nothing, in any cave.
pub const calm = Surge { roll: 11, aim: 0 }

// This flips a tug, in any cave. `aim` counts from 0 through the tugs that the waterfall can flip,
// so where all four places are wild, it's that tug's place.
pub fn flipping(aim: Roll) -> Surge { Surge { roll: 0, aim } }

// The next signal that's sent meets this surge.
pub fn rig_surge(surge: Surge) {
  Random.below.answer_next(surge.roll)
  Random.below.answer_next(surge.aim)
}

// The next lot that the server draws gives this waterfall.
pub fn rig_lot(stage: Stage, wanted: Waterfall) {
  for lot in 0..48 {
    if waterfall.draw(stage, lot) == wanted { return Random.below.answer_next(lot) }
  }

  panic("that waterfall doesn't fit")
}

test "a rigged surge does what its name says, in every cave" {
  (chosen, place) = (each(Cave.all), each(0..4))
  for (surge, heard) in [(calm, all_short), (flipping(place), flipped_at(all_short, place))] {
    rig_surge(surge)
    expect waterfall.carry(all_short, chosen, all_wild, waterfall.random_surge()).heard == heard
  }
}
