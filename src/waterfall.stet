// The waterfall, which sometimes flips one tug on its way up the rope.
import ../share/cave { Cave }
import ../share/tugs { distance, flipped_at, Pattern, Place }

// No signal can be made, saved or read back in which more than one tug was flipped.
pub data Signal { sent: Pattern, heard: Pattern } where distance(sent, heard) <= 1

// The luck of one signal. `roll` is from 0 to 11, which divides evenly by every cave's odds.
pub data Surge { roll: Int, place: Place }

pub fn random_surge() -> Surge { Surge { roll: Random.below(12), place: Random.below(4) } }

pub fn carry(sent: Pattern, cave: Cave, surge: Surge) -> Signal {
  claim result.sent == sent
  claim range_list(0, 4).count(place => result.heard[place] != sent[place]) <= 1

  is_flipped = surge.roll % cave.out_of < cave.flips
  Signal { sent, heard: if is_flipped { flipped_at(sent, surge.place) } else { sent } }
}

test "each cave flips signals as often as it says" (chosen: Cave, sent: Pattern, place: Place) {
  var flips = 0
  for roll in 0..12 {
    heard = carry(sent, chosen, Surge { roll, place }).heard
    if heard == sent { continue }
    expect heard[place] != sent[place]
    flips += 1
  }

  expect flips * chosen.out_of == chosen.flips * 12
}
