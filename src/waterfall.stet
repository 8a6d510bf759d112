// The waterfall, which sometimes flips one tug on its way up the rope.
import ../share/cave { Cave }
import ../share/flips { Treatment, Waterfall }
import ../share/leg { Stage }
import ../share/tugs { distance, Pattern }

// No signal can be made, saved or read back in which more than one tug was flipped.
pub data Signal { sent: Pattern, heard: Pattern } where distance(sent, heard) <= 1

// This divides evenly by every cave's odds, and by any number of tugs.
pub type Roll = Int where 0 <= it <= 11

// The luck of one signal. `roll` decides whether it's garbled, and `aim` at which tug.
pub data Surge { roll: Roll, aim: Roll }

pub fn random_surge() -> Surge { Surge { roll: Random.below(12), aim: Random.below(12) } }

pub fn carry(sent: Pattern, cave: Cave, waterfall: Waterfall, surge: Surge) -> Signal {
  claim result.sent == sent
  claim range_list(0, 4).count(place => result.heard[place] != sent[place]) <= 1

  garblings = flips.garblings(waterfall, sent)
  is_flipped = surge.roll % cave.out_of < cave.flips and not garblings.is_empty()
  Signal { sent, heard: if is_flipped { garblings[surge.aim % garblings.size] } else { sent } }
}

// The luck of one leg. This divides evenly by the 48, 24 and 8 waterfalls that fit the stages.
pub type Lot = Int where 0 <= it <= 47

pub fn random_lot() -> Lot { Random.below(48) }

pub fn draw(stage: Stage, lot: Lot) -> Waterfall {
  claim stage.fits(result)

  fitting = every_waterfall().filter(waterfall => stage.fits(waterfall))
  fitting[lot % fitting.size]
}

fn every_waterfall() -> List<Waterfall> {
  kinds = Treatment.all
  List.filled_by(256, i => [kinds[i / 64], kinds[i / 16 % 4], kinds[i / 4 % 4], kinds[i % 4]])
}
