// Each descent gets a new shaft.
import random { Rng }
import ../share/cave { Cave, Hazard, Lane, last_lane, Ledge, Spot }

// Each ledge has a gap within two swings of one in the ledge above, so the lamp always lasts for a
// party that makes no mistakes.
pub fn carve(cave: Cave, seed: u64) -> List<Ledge> {
  claim result.size == cave.ledges and is_fair(cave, result)

  var rng = random.new(seed), shaft = List<Ledge>(), way_down = Spot {}.lane
  spec var way: [Lane] = [way_down]
  dealt = hazards(cave, edit rng)
  for done, hazard in dealt {
    invariant shaft.size == done and way.size == done + 1 and way[0] == 2 and way[done] == way_down
    invariant every i in 0..done {
      shaft[i].gaps.has(way[i + 1]) and (way[i + 1] - way[i]).abs() <= 2
    }

    invariant roosts(shaft) == dealt[..done].count_of(some(Hazard.bats))

    way_down = pick_lane(edit rng, lane => 1 <= (lane - way_down).abs() <= 2)
    var gaps: List<Lane> = [way_down]

    // A second gap gives the explorer a choice, which may spare them a risky signal.
    if rng.chance(0.4) {
      gaps.push(pick_lane(edit rng, lane => (lane - way_down).abs() >= 2))
    }

    shaft.push(Ledge { gaps: gaps.sorted(), hazard })
    spec way = way + [way_down]
  }

  proof way_leads_down(shaft, way)
  shaft
}

// A ledge takes at most two swings and a lowering, and one more turn if its bats have to be waited
// out. way_down.stet proves that this is enough.
pub fn is_fair(cave: Cave, shaft: [Ledge]) -> Bool {
  leads_down(shaft, Spot {}.lane) and 3 * shaft.size + roosts(shaft) <= cave.lamp
}

// Whether there's a gap in each ledge that's within two swings of the one before.
pub fn leads_down(ledges: [Ledge], from: Lane) -> Bool {
  claim terminates

  ledge = ledges.first() else return true

  // allow(deep-input): it goes one call deep for each ledge, and no cave has more than eight.
  ledge.gaps.any(gap => (gap - from).abs() <= 2 and leads_down(ledges[1..], gap))
}

pub fn roosts(ledges: [Ledge]) -> Int { ledges.count(ledge => ledge.hazard == some(:bats)) }

proof fn way_leads_down(ledges: [Ledge], way: [Lane]) {
  require way.size == ledges.size + 1
  require every i in 0..ledges.size {
    ledges[i].gaps.has(way[i + 1]) and (way[i + 1] - way[i]).abs() <= 2
  }

  claim leads_down(ledges, way[0])

  if ledges.size > 0 { way_leads_down(ledges[1..], way[1..]) }
}

// The first ledge has no hazard. Of the rest, every third has bats and every third has loose rock,
// in a random order.
fn hazards(cave: Cave, edit rng: Rng) -> List<Hazard?> {
  claim result.size == cave.ledges and 3 * result.count_of(some(Hazard.bats)) <= cave.ledges + 1

  kinds: [Hazard?] = [:bats, :loose_rock, none]
  var dealt = List.filled_by(cave.ledges - 1, i => kinds[i % 3])
  rng.shuffle(edit dealt)
  dealt.insert(0, none)
  dealt
}

fn pick_lane(edit rng: Rng, suits: fn(Int) -> Bool) -> Lane {
  var lanes = List<Lane>()
  for lane in 0..=last_lane {
    if suits(lane) { lanes.push(lane) }
  }

  rng.choice(lanes) else panic("the shaft is wide enough")
}
