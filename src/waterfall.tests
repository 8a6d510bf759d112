import ../share/flips { all_wild, one_of_each }
import ../share/tugs { Place, written }

test "each cave flips signals as often as it says" (chosen: Cave, sent: Pattern, place: Place) {
  var flipped = 0
  for roll in 0..12 {
    heard = carry(sent, chosen, all_wild, Surge { roll, aim: place }).heard
    if heard == sent { continue }
    expect heard[place] != sent[place]
    flipped += 1
  }

  expect flipped * chosen.out_of == chosen.flips * 12
}

// How often each pattern arrives, over all 144 surges.
fn arrivals(sent: Pattern, chosen: Cave, waterfall: Waterfall) -> Map<Pattern, Int> {
  var counts = Map<Pattern, Int>()
  for roll in 0..12 {
    for aim in 0..12 {
      counts.get_or_insert(carry(sent, chosen, waterfall, Surge { roll, aim }).heard, 0) += 1
    }
  }

  counts
}

test "a waterfall that can flip fewer tugs garbles as many signals" {
  open = arrivals(written("..--"), :dripstone, one_of_each)
  expect ["..--", ".---", "...-", "..-."].map(marks => open.get(written(marks)) else 0)
    == [96, 16, 16, 16]
  sheltered = arrivals(written("--.."), :dripstone, one_of_each)
  expect ["--..", "--.-"].map(marks => sheltered.get(written(marks)) else 0) == [96, 48]
}

test "any waterfall with a wild place chooses evenly among the tugs that it can flip" (
  chosen: Cave,
  sent: Pattern,
  treatments: Waterfall,
  wild_place: Place,
) {
  var waterfall = copy treatments
  waterfall[wild_place] = :wild
  open = [0, 1, 2, 3].filter(place => {
    waterfall[place] == :wild
      or waterfall[place] == if sent[place] is :short { :stretches } else { :clips }
  })

  counts = arrivals(sent, chosen, waterfall)
  expect counts.size == open.size + 1
  for place in open {
    expect counts.get(tugs.flipped_at(sent, place))
      == 144 * chosen.flips / chosen.out_of / open.size
  }
}

test "a signal is given any of the surges" {
  Random.below.answer_next(11)
  Random.below.answer_next(11)
  expect random_surge() == Surge { roll: 11, aim: 11 }
}

test "a leg's waterfall is drawn evenly from all that fit" {
  // There are 4 × 3, 6 and 4 ways to place the wild and steady ones, and two for each of the rest.
  (stage, wild, steady, fitting) =
    each((Stage.first, 1, 1, 12 * 4), (Stage.second, 2, 0, 6 * 4), (Stage.third, 3, 0, 4 * 2))
  var counts = Map<Waterfall, Int>()
  for lot in 0..48 {
    Random.below.answer_next(lot)
    counts.get_or_insert(draw(stage, random_lot()), 0) += 1
  }

  expect counts.size == fitting
  for waterfall, count in counts {
    expect count * fitting == 48
    expect waterfall.count(it => it is :wild) == wild
    expect waterfall.count(it => it is :steady) == steady
  }
}
