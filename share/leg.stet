// The three legs of an expedition, each of which is one descent.
import ./cave { Cave }
import ./flips { all_wild, Waterfall }

// A stage's waterfall has this many wild and steady places. Each of the rest stretches or clips.
pub table Stage | number: Int | cave: Cave | wild: Int | steady: Int {
  first         | 1           | :dripstone | 1         | 1
  second        | 2           | :thunder   | 2         | 0
  third         | 3           | :maelstrom | 3         | 0
}

pub fn Stage.fits(self, waterfall: Waterfall) -> Bool {
  waterfall.count(it => it is :wild) == @wild and waterfall.count(it => it is :steady) == @steady
}

// A leg that has come up. `expedition` counts the party's expeditions from 1.
pub data Leg { expedition: Int, stage: Stage, waterfall: Waterfall }

// A descent that isn't a leg has the waterfall whose places are all wild.
pub fn waterfall_of(leg: Leg?) -> Waterfall { leg?.waterfall else all_wild }

pub const stars_per_leg = 3
pub const most_stars = 3 * stars_per_leg

pub type Stars = Int where 0 <= it <= 3
