// Tugs, and the patterns that they make.

pub type Tug = short | long
pub type Pattern = [Tug; 4]

// Which of a pattern's four tugs, counting from 0.
pub type Place = Int where 0 <= it <= 3

pub const all_short: Pattern = [:short, :short, :short, :short]

pub table Tug.flipped(self) -> Tug {
  :short => :long
  :long  => :short
}

pub fn flipped_at(pattern: Pattern, place: Place) -> Pattern {
  var changed = copy pattern
  changed[place] = pattern[place].flipped()
  changed
}

// In how many places two patterns differ.
pub fn distance(a: Pattern, b: Pattern) -> Int {
  claim result == range_list(0, 4).count(place => a[place] != b[place])

  Int(a[0] != b[0]) + Int(a[1] != b[1]) + Int(a[2] != b[2]) + Int(a[3] != b[3])
}

// Returns none unless there are exactly four.
pub fn complete(tugs: [Tug]) -> Pattern? {
  [a, b, c, d] = tugs else return none
  [a, b, c, d]
}

// Reads a pattern as it's written on paper, such as "..-." for short, short, long, short.
pub fn written(marks: Str) -> Pattern {
  require marks.size == 4

  var pattern = all_short
  for place in 0..4 {
    if marks[place] == '-' { pattern[place] = :long }
  }

  pattern
}

// How a pattern is read out, as in "short short long short".
pub fn spoken(pattern: [Tug]) -> Text { pattern.map(tug => Text(tug.name)).join(" ") }

expect spoken(written("..-.")) == "short short long short"
expect flipped_at(written("..-."), 2) == all_short
expect distance(written("..--"), written(".-.-")) == 2
