// An invitation is short enough to read out to a friend, and too long to guess.

// These are the letters and digits that don't look like one another.
const alphabet = "ABCDEFGHJKMNPQRSTUVWXYZ23456789"

pub fn random() -> Text { "{random_group()}-{random_group()}-{random_group()}" }

fn random_group() -> Text {
  var group = ""
  for _ in 0..4 { group.push(alphabet[Random.below(alphabet.size)]) }
  group
}

// Takes an invitation or its whole link, and forgives the case, the spaces and the hyphens.
pub fn tidied(typed: Str) -> Text {
  var tidy = ""
  for character in without_link(typed.upper_ascii().replace(" ", "")).replace("-", "").chars {
    if tidy.size == 4 or tidy.size == 9 { tidy.push('-') }
    tidy.push_char(character)
  }

  tidy
}

// A "?" or a "#" ends a link only after its "/join/", since anything at all may come before that.
fn without_link(upper: Str) -> Text {
  start = upper.find_bytes("/JOIN/") else 0
  (path, _) = upper[start..].cut_in(ascii_set("?#"))
  (whole, last_part) = path.cut_last_text("/JOIN/")
  (last_part else whole).trim_suffix("/")
}

expect tidied(each("K7QM-2X9D-HT4W", "k7qm2x9dht4w", " K7 qm - 2X9D ht4w ")) == "K7QM-2X9D-HT4W"
expect tidied("") == ""

// A party that an earlier release saved may have only two groups.
expect tidied(each("K7QM-2X9D", "k7qm2x9d", " K7 qm - 2X9D ")) == "K7QM-2X9D"

test "a link stands for its invitation, whatever comes before it or is added after it" (
  before: Text,
  after: Text,
) {
  // That would be a link of its own, and this one could be what's added after it.
  if before.lower_ascii().contains("/join") { return }

  (made, written) = each(
    ("K7QM-2X9D-HT4W", "/join/K7QM-2X9D-HT4W"),
    ("K7QM-2X9D-HT4W", "/JOIN/ k7qm2x9d ht4w"),
    ("K7QM-2X9D", "/join/k7qm-2x9d"),
  )

  for start in ["", "Coming? #caving ", "https://a.example/?to=", "https://a.example/join/us"] {
    for end in ["", "/", " / ", "?{after}", "/#{after}", "#top?{after}", "/?to=/join/AAAA"] {
      expect tidied("{before}{start}{written}{end}") == made
    }
  }
}

test "a new invitation is already tidy" {
  made = random()
  expect made.size == 14 and tidied(made) == made
}

// A stranger can try about 30,000 a second, and a hit on any party will do.
test "a year of guessing is unlikely to find one of a thousand parties" {
  possible = alphabet.size.pow(random().replace("-", "").size)
  guesses = 30_000 * 365 * 24 * 3600
  expect guesses * 1000 < possible / 100
}
