import ./tugs { written }

// Only Lower and Swing right can be confused, or Hold and Swing left.
pub fn sturdy_code() -> Code {
  Code {
    lower: written("...."),
    hold: written(".---"),
    left: written("---."),
    right: written("-..-"),
  }
}

// One flip turns Lower into Hold, or Hold into Swing left.
pub fn careless_code() -> Code {
  Code {
    lower: written("...."),
    hold: written("...-"),
    left: written("..--"),
    right: written("---."),
  }
}

test "a pattern could mean each action that's within one tug of it, with an exact match first" {
  expect sturdy_code().could_mean(written(".-..")) == [Action.lower]
  expect sturdy_code().could_mean(written("-...")) == [Action.lower, Action.right]
  expect careless_code().could_mean(written("...-")) == [Action.hold, Action.lower, Action.left]
  expect careless_code().could_mean(written("--.-")).is_empty()
}

test "twins are found" {
  expect sturdy_code().twins() is none
  expect Code { ..sturdy_code(), right: written(".---") }.twins() == some((:hold, :right))
}

// Flipping one place in all four patterns changes no distance, so Lower can be left all short.
test "the best code that never misleads has eight clear flips" {
  var best = 0
  for bits in 0..4096 {
    var code = Code {}
    for bit in 0..12 {
      if (bits >> bit) & 1 == 1 { code.set_tug(Action.all[1 + bit / 4], bit % 4, :long) }
    }

    damages = code.damages()
    if code.twins() is none and not damages.has(:misleading) {
      best = max(best, damages.count(it => it is :clear))
    }
  }

  expect best == most_clear_flips
}
