// Each descent gets a new shaft.
import random { Rng }
import ../share/cave { Cave, Hazard, Lane, last_lane, Ledge, Spot }

// Each ledge has a gap within two swings of one in the ledge above, so the lamp always lasts for a
// party that makes no mistakes.
pub fn carve(cave: Cave, seed: u64) -> List<Ledge> {
  claim result.size == cave.ledges

  var rng = random.new(seed), shaft = List<Ledge>(), way_down = Spot {}.lane
  for hazard in hazards(cave, edit rng) {
    way_down = pick_lane(edit rng, lane => 1 <= (lane - way_down).abs() <= 2)
    var gaps: List<Lane> = [way_down]

    // A second gap gives the explorer a choice, which may spare them a risky signal.
    if rng.chance(0.4) {
      gaps.push(pick_lane(edit rng, lane => (lane - way_down).abs() >= 2))
    }

    shaft.push(Ledge { gaps: gaps.sorted(), hazard })
  }

  shaft
}

// The first ledge has no hazard. Of the rest, every third has bats and every third has loose rock,
// in a random order.
fn hazards(cave: Cave, edit rng: Rng) -> List<Hazard?> {
  kinds: [Hazard?] = [:bats, :loose_rock, none]
  var dealt = List.filled_by(cave.ledges - 1, i => kinds[i % 3])
  rng.shuffle(edit dealt)
  dealt.insert(0, none)
  dealt
}

fn pick_lane(edit rng: Rng, suits: fn(Int) -> Bool) -> Lane {
  var lanes = List<Lane>()
  for lane in 0..=last_lane {
    if suits(lane) { lanes.push(lane) }
  }

  rng.choice(lanes) else panic("the shaft is wide enough")
}
