// An invitation is short enough to read out to a friend, and too long to guess.

// These are the letters and digits that don't look like one another.
const alphabet = "ABCDEFGHJKMNPQRSTUVWXYZ23456789"

pub fn random() -> Text { "{random_half()}-{random_half()}" }

fn random_half() -> Text {
  var half = ""
  for _ in 0..4 { half.push(alphabet[Random.below(alphabet.size)]) }
  half
}

// Forgives the case, the spaces and the hyphen of one that was typed.
pub fn tidied(typed: Str) -> Text {
  bare = typed.upper_ascii().replace(" ", "").replace("-", "")
  first_half = bare.first_bytes(4)
  "{first_half}-{bare.strip_prefix(first_half) else ""}"
}

expect tidied(each("K7QM-2X9D", "k7qm2x9d", " K7 qm - 2X9D ")) == "K7QM-2X9D"
expect tidied("") == "-"

test "a new invitation is already tidy" {
  made = random()
  expect made.size == 9 and tidied(made) == made
}

// A stranger can try about 30,000 a second, and a hit on any party will do.
test "a year of guessing is unlikely to find one of a thousand parties" {
  possible = alphabet.size.pow(random().replace("-", "").size)
  guesses = 30_000 * 365 * 24 * 3600
  expect guesses * 1000 < possible / 100
}
