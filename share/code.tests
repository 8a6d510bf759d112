import ./flips { all_wild, half_wild, Treatment }
import ./leg { Stage }
import ./tugs { written }

// Only Lower and Swing right can be confused, or Hold and Swing left.
pub fn sturdy_code() -> Code {
  Code {
    lower: written("...."),
    hold: written(".---"),
    left: written("---."),
    right: written("-..-"),
  }
}

// One flip turns Lower into Hold, or Hold into Swing left.
pub fn careless_code() -> Code {
  Code {
    lower: written("...."),
    hold: written("...-"),
    left: written("..--"),
    right: written("---."),
  }
}

test "a pattern could mean each action that's within one tug of it, with an exact match first" {
  expect sturdy_code().could_mean(written(".-.."), all_wild) == [Action.lower]
  expect sturdy_code().could_mean(written("-..."), all_wild) == [Action.lower, Action.right]
  expect careless_code().could_mean(written("...-"), all_wild)
    == [Action.hold, Action.lower, Action.left]
  expect careless_code().could_mean(written("--.-"), all_wild).is_empty()
}

test "twins are found" {
  expect sturdy_code().twins() is none
  expect Code { ..sturdy_code(), right: written(".---") }.twins() == some((:hold, :right))
}

// Flipping one place in all four patterns changes no distance, so Lower can be left all short.
test "the best code that never misleads has eight clear flips" {
  var best = 0
  for bits in 0..4096 {
    var code = Code {}
    for bit in 0..12 {
      if (bits >> bit) & 1 == 1 { code.set_tug(Action.all[1 + bit / 4], bit % 4, :long) }
    }

    damages = code.damages(all_wild)
    if code.twins() is none and not damages.has(:misleading) {
      best = max(best, damages.count(it => it is :clear))
    }
  }

  expect best == 8
}

pub fn code_of(marks: [Str; 4]) -> Code {
  Code {
    lower: written(marks[0]),
    hold: written(marks[1]),
    left: written(marks[2]),
    right: written(marks[3]),
  }
}

test "a pattern can't mean an action from which the waterfall couldn't have made it" {
  expect sturdy_code().could_mean(written(".--."), all_wild) == [Action.hold, Action.left]
  expect sturdy_code().could_mean(written(".--."), half_wild) == [Action.hold]
  expect sturdy_code().could_mean(written("-..."), half_wild) == [Action.lower, Action.right]
}

// The rest is a plain model of the forecast, in which a pattern is four bits and a long tug is a 1.
fn arrivals(sent: Int, waterfall: Waterfall) -> List<Int> {
  var heard = List<Int>()
  for place, treatment in waterfall {
    is_long = (sent >> place) & 1 == 1
    if not is_long and treatment is :stretches | :wild { heard.push(sent + (1 << place)) }
    if is_long and treatment is :clips | :wild { heard.push(sent - (1 << place)) }
  }

  heard
}

data Tally { code: Code, clear: Int, doubtful: Int, misleading: Int }

fn tally(patterns: [Int], waterfall: Waterfall) -> Tally {
  var code = Code {}
  for i, bits in patterns {
    for place in 0..4 {
      if (bits >> place) & 1 == 1 { code.set_tug(Action.all[i], place, :long) }
    }
  }

  heard = patterns.flat_map(sent => arrivals(sent, waterfall))
  strange = heard.filter(it => not patterns.has(it))
  clear = strange.count(it => heard.count(other => other == it) == 1)
  Tally { code, clear, doubtful: strange.size - clear, misleading: heard.size - strange.size }
}

// Which action has which pattern makes no difference, so this has each set of four once.
fn every_tally(waterfall: Waterfall) -> List<Tally> {
  var tallies = List<Tally>()
  for a in 0..16 {
    for b in a + 1..16 {
      for c in b + 1..16 {
        for d in c + 1..16 { tallies.push(tally([a, b, c, d], waterfall)) }
      }
    }
  }

  tallies
}

test "the forecast is true of every code, under every waterfall that can come up" {
  set_time_limit(2m)
  waterfall = [each(Treatment.all), each(Treatment.all), each(Treatment.all), each(Treatment.all)]
  leg = Stage.all
    .first_where(it => it.fits(waterfall))
    .map(stage => Leg { expedition: 1, stage, waterfall })
  if leg is none and waterfall != all_wild { return }

  tallies = every_tally(waterfall)
  fewest = tallies.filter(it => it.misleading == 0).map(it => it.doubtful).min()
  for it in tallies {
    damages = it.code.damages(waterfall)
    expect Damage.all.map(kind => damages.count(damage => damage == kind))
      == [it.clear, it.doubtful, it.misleading]
    verdict = it.code.verdict(leg)
    expect (verdict is :survives) == (it.doubtful + it.misleading == 0)
    expect (verdict is :misleads) == (it.misleading > 0)
    expect (verdict is :can_be_bettered) == (it.misleading == 0 and some(it.doubtful) != fewest)
  }
}
