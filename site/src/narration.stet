// The words for what's in the shaft, and what happens there.
import ../../share/cave { danger, Ledge, Move, Spot }
import ../../share/code { Code }
import ../../share/flips { Waterfall }
import ../../share/tugs { Pattern }

pub const lamp_is_out = "The lamp is out! Every turn is a bump now."

// What the picture shows of the ledge that's right below the explorer.
pub fn way_down(ledge: Ledge, spot: Spot) -> Text {
  if ledge.gaps.has(spot.lane) { return "There's a gap right below you." }
  ways = ledge.gaps.map(lane => {
    side = if lane < spot.lane { "left" } else { "right" }
    "{(lane - spot.lane).abs().with_noun("swing", "swings")} to the {side}"
  })

  "There's a gap {ways.join(", and another ")}."
}

pub fn warning(ledge: Ledge, spot: Spot) -> Str? {
  match try danger(ledge, spot) {
    :bats => "Bats! Anything but a hold is a bump this turn."
    :loose_rock => "Loose rock! Holding here is a bump."
  }
}

// What the crew can tell from the code and the waterfall alone.
pub fn first_impression(code: Code, waterfall: Waterfall, heard: Pattern) -> Text {
  exact = code.meaning_of(heard) else return "That isn't in your code. What did they mean?"

  is_sure = code.could_mean(heard, waterfall).size == 1
  "That's your pattern for {exact.label}{if is_sure { "." } else { ", unless a tug has flipped." }}"
}

pub fn result(move: Move) -> Str {
  match move.bump {
    none => if move.to.is_new { "Through the gap" } else { "No harm done" }
    some(:ledge) => "Bumped the ledge"
    some(:wall) => "Bumped the wall"
    some(:bats) => "Bumped by bats"
    some(:falling_rock) => "Bumped by a falling rock"
    some(:dark) => "Bumped in the dark"
  }
}

pub fn listed(names: [Text]) -> Text {
  if names.size < 2 { return names.join("") }
  "{names[..names.size - 1].join(", ")} and {names[names.size - 1]}"
}

expect listed(["Ann"]) == "Ann" and listed(["Ann", "Bo", "Cy"]) == "Ann, Bo and Cy"
expect way_down(Ledge { gaps: [0, 2] }, Spot {}) == "There's a gap right below you."

expect way_down(Ledge { gaps: [0, 3] }, Spot {})
  == "There's a gap 2 swings to the left, and another 1 swing to the right."
