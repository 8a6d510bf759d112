// A party's code gives each of the four actions a pattern of tugs.
import ./flips { can_arrive_as, Waterfall }
import ./leg { Leg, waterfall_of }
import ./tugs { all_short, distance, Pattern, Place, Tug }

pub table Action | label: Str {
  lower          | "Lower"
  hold           | "Hold"
  left           | "Swing left"
  right          | "Swing right"
}

// The patterns start out the same, so that the code is the party's own invention.
pub data Code {
  lower: Pattern = all_short,
  hold: Pattern = all_short,
  left: Pattern = all_short,
  right: Pattern = all_short,
}

pub fn Code.pattern_for(self, meaning: Action) -> Pattern {
  match meaning {
    :lower => @lower
    :hold => @hold
    :left => @left
    :right => @right
  }
}

pub fn Code.set_tug(edit self, meaning: Action, place: Place, tug: Tug) {
  match meaning {
    :lower => @lower[place] = tug
    :hold => @hold[place] = tug
    :left => @left[place] = tug
    :right => @right[place] = tug
  }
}

pub fn Code.meaning_of(self, pattern: Pattern) -> Action? {
  Action.all.first_where(meaning => @pattern_for(meaning) == pattern)
}

// The actions that the explorer may have meant if this arrives, with any exact match first.
pub fn Code.could_mean(self, heard: Pattern, waterfall: Waterfall) -> List<Action> {
  var meanings =
    Action.all.filter(meaning => can_arrive_as(waterfall, @pattern_for(meaning), heard))
  meanings.sort_by(meaning => distance(@pattern_for(meaning), heard))
  meanings
}

// Returns two actions that have the same pattern, if any do.
pub fn Code.twins(self) -> (Action, Action)? {
  claim (result is none) == every first: Action {
    every second: Action {
      first == second or @pattern_for(first) != @pattern_for(second)
    }
  }

  for first in Action.all {
    for second in Action.all {
      if first != second and @pattern_for(first) == @pattern_for(second) { return (first, second) }
    }
  }

  none
}

// What one flipped tug does to a signal. It's `clear` if it can still only mean what was sent, and
// `misleading` if it has become another action's pattern.
pub type Damage = clear | doubtful | misleading

// What each of the flips that this waterfall can make would do.
pub fn Code.damages(self, waterfall: Waterfall) -> List<Damage> {
  Action.all
    .flat_map(meaning => flips.garblings(waterfall, @pattern_for(meaning)))
    .map(garbled => @damage(garbled, waterfall))
}

fn Code.damage(self, garbled: Pattern, waterfall: Waterfall) -> Damage {
  if @meaning_of(garbled) is not none { return :misleading }
  if @could_mean(garbled, waterfall).size == 1 { :clear } else { :doubtful }
}

// If a code never misleads but does leave doubt, this says whether another such code leaves less.
pub type Verdict = survives | misleads | can_be_bettered | cannot_be_bettered

pub fn Code.verdict(self, leg: Leg?) -> Verdict {
  damages = @damages(waterfall_of(leg))
  doubts = damages.count(it => it is :doubtful)
  if damages.has(:misleading) { return :misleads }
  if doubts == 0 { return :survives }
  if doubts > fewest_doubts(leg) { :can_be_bettered } else { :cannot_be_bettered }
}

// A code that never misleads has at least this many doubtful flips, whichever of its stage's
// waterfalls a leg drew. A code can have fewer by taking that risk.
fn fewest_doubts(leg: Leg?) -> Int {
  match leg?.stage {
    some(:first) => 0
    some(:second) => 2
    some(:third) => 4
    none => 8
  }
}

// Four tugs are too few for a code that survives every flip of four wild places, which is what
// makes this a game.
pub proof fn no_code_is_perfect(code: Code) {
  claim any first: Action {
    any second: Action {
      first != second and distance(code.pattern_for(first), code.pattern_for(second)) <= 2
    }
  }
}
