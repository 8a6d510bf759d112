// A party's code gives each of the four actions a pattern of tugs.
import ./tugs { all_short, distance, Pattern, Place, Tug }

pub table Action | label: Str {
  lower          | "Lower"
  hold           | "Hold"
  left           | "Swing left"
  right          | "Swing right"
}

// The patterns start out the same, so that the code is the party's own invention.
pub data Code {
  lower: Pattern = all_short,
  hold: Pattern = all_short,
  left: Pattern = all_short,
  right: Pattern = all_short,
}

pub fn Code.pattern_for(self, meaning: Action) -> Pattern {
  match meaning {
    :lower => @lower
    :hold => @hold
    :left => @left
    :right => @right
  }
}

pub fn Code.set_tug(edit self, meaning: Action, place: Place, tug: Tug) {
  match meaning {
    :lower => @lower[place] = tug
    :hold => @hold[place] = tug
    :left => @left[place] = tug
    :right => @right[place] = tug
  }
}

pub fn Code.meaning_of(self, pattern: Pattern) -> Action? {
  Action.all.first_where(meaning => @pattern_for(meaning) == pattern)
}

// The actions that the explorer may have meant if this arrives, with any exact match first.
pub fn Code.could_mean(self, heard: Pattern) -> List<Action> {
  var meanings = Action.all.filter(meaning => distance(@pattern_for(meaning), heard) <= 1)
  meanings.sort_by(meaning => distance(@pattern_for(meaning), heard))
  meanings
}

// Returns two actions that have the same pattern, if any do.
pub fn Code.twins(self) -> (Action, Action)? {
  claim (result is none) == every first: Action {
    every second: Action {
      first == second or @pattern_for(first) != @pattern_for(second)
    }
  }

  for first in Action.all {
    for second in Action.all {
      if first != second and @pattern_for(first) == @pattern_for(second) { return (first, second) }
    }
  }

  none
}

// What one flipped tug does to a signal. It's `clear` if it can still only mean what was sent, and
// `misleading` if it has become another action's pattern.
pub type Damage = clear | doubtful | misleading

// Of the 16 ways to flip one of a code's tugs, at most this many are clear if none is misleading. A
// code can have more by taking that risk.
pub const most_clear_flips = 8

// What each of those 16 flips would do.
pub fn Code.damages(self) -> List<Damage> {
  var damages = List<Damage>()
  for meaning in Action.all {
    for place in 0..4 {
      damages.push(@damage(tugs.flipped_at(@pattern_for(meaning), place)))
    }
  }

  damages
}

fn Code.damage(self, garbled: Pattern) -> Damage {
  if @meaning_of(garbled) is not none { return :misleading }
  if @could_mean(garbled).size == 1 { :clear } else { :doubtful }
}

// Four tugs are too few for a code that survives every flip, which is what makes this a game.
pub proof fn no_code_is_perfect(code: Code) {
  claim any first: Action {
    any second: Action {
      first != second and distance(code.pattern_for(first), code.pattern_for(second)) <= 2
    }
  }
}
