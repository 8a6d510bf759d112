// A party's code gives each of the four actions a pattern of tugs.
import ./tugs { all_short, Pattern, Place, Tug }

pub table Action | label: Str {
  lower          | "Lower"
  hold           | "Hold"
  left           | "Swing left"
  right          | "Swing right"
}

// The patterns start out the same, so that the code is the party's own invention.
pub data Code {
  lower: Pattern = all_short,
  hold: Pattern = all_short,
  left: Pattern = all_short,
  right: Pattern = all_short,
}

pub fn Code.pattern_for(self, meaning: Action) -> Pattern {
  match meaning {
    :lower => @lower
    :hold => @hold
    :left => @left
    :right => @right
  }
}

pub fn Code.set_tug(edit self, meaning: Action, place: Place, tug: Tug) {
  match meaning {
    :lower => @lower[place] = tug
    :hold => @hold[place] = tug
    :left => @left[place] = tug
    :right => @right[place] = tug
  }
}
