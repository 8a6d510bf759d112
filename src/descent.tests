import random
import ../share/tugs { written }
import ./luck { calm }
import ./shaft

const start = Moment.epoch()

// Every gap is right below the explorer.
pub fn straight_down() -> Descent {
  Descent { number: 1, cave: :dripstone, shaft: List.filled(4, Ledge { gaps: [2] }) }
}

pub fn signalled(descent: Descent) -> Descent {
  var sent = copy descent
  sent.send(written("..--"), calm, start)
  sent
}

pub fn after_actions(descent: Descent, actions: [Action]) -> Descent {
  var played = copy descent
  for choice in actions {
    played = signalled(played)
    played.pick(Pick { member_id: "bo", choice }, 1)
  }

  played
}

fn with_picks(crew_size: Int, choices: [Action]) -> Descent {
  var descent = signalled(straight_down())
  for i, choice in choices { descent.pick(Pick { member_id: "{i}", choice }, crew_size) }
  descent
}

test "two bumps still win, and a third loses" {
  bruised = after_actions(straight_down(), [:left, :lower, :lower])
  expect bruised.bumps() == 2 and bruised.outcome() is none
  expect after_actions(bruised, [:lower]).outcome() == some(:too_many_bumps)
  nearly = after_actions(bruised, [:right, :lower, :lower, :lower])
  expect nearly.outcome() is none
  expect after_actions(nearly, [:lower]).outcome() == some(:reached_bottom)
}

test "the lamp lasts for 18 turns here, and a third bump loses even at the bottom" {
  dawdled = after_actions(straight_down(), List.filled(17, Action.hold))
  expect dawdled.lamp_left() == 1
  ended = after_actions(dawdled, [:lower, :lower, :lower, :lower])
  expect ended.spot().depth == 4 and ended.bumps() == 3
  expect ended.outcome() == some(:too_many_bumps)
}

test "a pattern can't be replaced, and nothing can be picked without one" {
  expect signalled(signalled(straight_down())) fails _
  var descent = straight_down()
  expect descent.pick(Pick { member_id: "bo", choice: :lower }, 1) fails _
}

test "the rope moves when more than half of the crew agree" {
  expect with_picks(2, [:left]).turns.is_empty()
  expect with_picks(2, [:left, :hold]).turns.is_empty()
  expect with_picks(4, [:left, :left, :hold]).turns.is_empty()
  expect with_picks(3, [:left, :hold, :hold]).turns[0].taken == :hold
}

test "picking twice doesn't count twice, and a person can change their mind" {
  var descent = with_picks(3, [:left, :hold])
  descent.pick(Pick { member_id: "0", choice: :left }, 3)
  expect descent.turns.is_empty()
  descent.pick(Pick { member_id: "0", choice: :hold }, 3)
  expect descent.turns[0].taken == :hold
}

test "after 20 seconds, someone can haul on their pick unless another has more hands" {
  var descent = with_picks(7, [:left, :left, :hold, :hold, :lower])
  expect descent.haulable("0", start + 19s) is none
  expect ["0", "2", "4", "5"].map(id => descent.haulable(id, start + 20s))
    == [some(Action.left), some(Action.hold), none, none]
  expect descent.haul(Pick { member_id: "2", choice: :left }, start + 20s) fails _
  descent.haul(Pick { member_id: "2", choice: :hold }, start + 20s)
  expect descent.turns[0].taken == :hold and descent.pull is none
}

test "whatever the crew does, a descent ends within three turns of the lamp going out" (
  chosen: Cave,
  seed: u64,
) {
  var descent = Descent { number: 1, cave: chosen, shaft: shaft.carve(chosen, seed) }
  var rng = random.new(seed)
  while descent.outcome() is none {
    descent = after_actions(descent, [Action.all[rng.below(4)]])
    expect descent.turns.size <= chosen.lamp + 3 and descent.bumps() <= 3
  }
}
