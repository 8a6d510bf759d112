// The caves, and what each action does to an explorer who is hanging in one.
import ./code { Action }

// The waterfall garbles `flips` signals in every `out_of`, and the lamp lasts for `lamp` turns.
pub table Cave | title: Str      | ledges: Int | flips: Int | out_of: Int | lamp: Int {
  dripstone    | "Dripstone Pot" | 4           | 1          | 3           | 18
  thunder      | "Thunder Well"  | 6           | 1          | 2           | 24
  maelstrom    | "The Maelstrom" | 8           | 2          | 3           | 28
}

// This many bumps end a descent.
pub const bump_limit = 3

// A place across the shaft, counting from the left wall.
pub type Lane = Int where 0 <= it <= 4

pub const last_lane = 4

// Bats are only there for the first turn above their ledge. Loose rock stays.
pub type Hazard = bats | loose_rock

// A shelf of rock across the shaft, and whatever is in the air above it.
pub data Ledge { gaps: List<Lane>, hazard: Hazard? = none }

// Where the explorer hangs. `depth` is how many ledges they've passed, and `is_new` is true until
// they've spent a turn at it.
pub data Spot { depth: Int = 0, lane: Lane = 2, is_new: Bool = true }

pub type Bump = ledge | wall | bats | falling_rock | dark

pub data Move { to: Spot, bump: Bump? }

// The hazard that an explorer at `spot` faces, where `ledge` is the one below them.
pub fn danger(ledge: Ledge, spot: Spot) -> Hazard? {
  if ledge.hazard == some(:bats) and not spot.is_new { none } else { ledge.hazard }
}

// An explorer who is bumped stays where they were, except that darkness doesn't stop them.
pub fn move(ledge: Ledge, spot: Spot, taken: Action, is_lit: Bool) -> Move {
  // A turn is a bump exactly when the explorer runs into something, or the lamp is out.
  spec is_stopped = runs_into_something(ledge, spot, taken)
  claim (result.bump is not none) == (is_stopped or not is_lit)

  // Unless they're stopped, they go one step in the way that the crew chose.
  claim result.to.depth == spot.depth + if taken is :lower and not is_stopped { 1 } else { 0 }
  claim result.to.lane == spot.lane + if is_stopped { 0 } else { sideways(taken) }
  claim result.to.is_new == (result.to.depth != spot.depth)

  if obstacle(ledge, spot, taken) is some(bump) {
    return Move { to: Spot { ..spot, is_new: false }, bump }
  }

  to = match taken {
    :lower => Spot { depth: spot.depth + 1, lane: spot.lane }
    :hold => Spot { ..spot, is_new: false }
    :left => Spot { ..spot, lane: spot.lane - 1, is_new: false }
    :right => Spot { ..spot, lane: spot.lane + 1, is_new: false }
  }

  Move { to, bump: if is_lit { none } else { :dark } }
}

// This is kept apart from `obstacle` and `danger`, so that one slip can't change both.
spec fn runs_into_something(ledge: Ledge, spot: Spot, taken: Action) -> Bool {
  meets_bats = ledge.hazard == some(:bats) and spot.is_new and taken is not :hold
  meets_loose_rock = ledge.hazard == some(:loose_rock) and taken is :hold
  meets_ledge = taken is :lower and not ledge.gaps.has(spot.lane)
  meets_wall = not (0 <= spot.lane + sideways(taken) <= 4)
  meets_bats or meets_loose_rock or meets_ledge or meets_wall
}

spec fn sideways(taken: Action) -> Int {
  match taken {
    :left => -1
    :right => 1
    :lower | :hold => 0
  }
}

fn obstacle(ledge: Ledge, spot: Spot, taken: Action) -> Bump? {
  match (taken, danger(ledge, spot)) {
    (:hold, some(:loose_rock)) => :falling_rock
    (:hold, _) => none
    (_, some(:bats)) => :bats
    (:lower, _) if not ledge.gaps.has(spot.lane) => :ledge
    (:left, _) if spot.lane == 0 => :wall
    (:right, _) if spot.lane == last_lane => :wall
    else => none
  }
}
