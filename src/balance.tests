// The game is only worth playing if the code matters, and if each cave is harder than the last.
import random
import ../share/cave { Cave }
import ../share/code { Code, sturdy_code }
import ../share/flips { all_wild }
import ../share/tugs { written }
import ./descent { Descent }
import ./friends { careful_action }
import ./picks { Pick }
import ./shaft
import ./waterfall { Surge }

// Plays 200 descents with a crew that trusts an exact match, and otherwise guesses among what fits.
fn percent_won(code: Code, cave: Cave) -> Int {
  var rng = random.new(1), wins = 0
  for _ in 0..200 {
    var descent = Descent { number: 1, cave, shaft: shaft.carve(cave, rng.next()) }
    while descent.outcome() is none {
      meaning = careful_action(descent.shaft[descent.spot().depth], descent.spot())
      surge = Surge { roll: rng.below(12), aim: rng.below(4) }
      descent.send(code.pattern_for(meaning), surge, Moment.epoch())
      heard = descent.pull?.signal.heard else panic("it was just sent")
      choice = code.meaning_of(heard)
        else rng.choice(code.could_mean(heard, all_wild))
        else panic("one fits")
      descent.pick(Pick { member_id: "bo", choice }, 1)
    }

    wins += Int(descent.outcome() == some(:reached_bottom))
  }

  wins / 2
}

test "a sturdy code wins more often than counting in binary, and deeper caves are harder" {
  counting = Code { hold: written("...-"), left: written("..-."), right: written("..--") }
  sturdy = Cave.all.map(cave => percent_won(sturdy_code(), cave))
  naive = Cave.all.map(cave => percent_won(counting, cave))
  expect sturdy[0] > sturdy[1] > sturdy[2] >= 40
  for i in 0..3 { expect sturdy[i] >= naive[i] + 5 }
}
