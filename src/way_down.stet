// The proof that every shaft can be descended without a bump. The server never runs this.
import ../share/cave { Cave, Lane, Ledge, move }
import ../share/code { Action }
import ../share/tugs { all_short }
import ./descent { Descent }
import ./picks { Pick }
import ./shaft { is_fair, leads_down, roosts }
import ./waterfall { Surge }

// Plays a real descent, with a crew that does just what the explorer needs. `State.rules` only lets
// one begin in a shaft that meets the requirement.
pub fn descend_carefully(cave: Cave, ledges: [Ledge]) -> Descent {
  require ledges.size == cave.ledges and is_fair(cave, ledges)
  claim succeeds and result.outcome() == some(:reached_bottom) and result.bumps() == 0
  claim succeeds and result.cave == cave and result.shaft == ledges
  claim never panics except ["deep recursion"]

  var descent = Descent { number: 1, cave, shaft: ledges }
  for depth, ledge in ledges {
    invariant descent.cave == cave and descent.shaft == ledges and descent.pull is none
    invariant descent.spot().depth == depth and descent.spot().is_new and descent.bumps() == 0
    invariant leads_down(ledges[depth..], descent.spot().lane)
    invariant descent.turns.size + 3 * (ledges.size - depth) + roosts(ledges[depth..]) <= cave.lamp

    lane = descent.spot().lane
    gap = ledge.gaps.first_where(
      it => (it - lane).abs() <= 2 and leads_down(ledges[depth + 1..], it)
    ) else panic("the shaft leads down")
    if ledge.hazard == some(:bats) { play_turn(edit descent, :hold) }
    swing_toward(edit descent, gap)
    swing_toward(edit descent, gap)
    play_turn(edit descent, :lower)
  }

  descent
}

fn swing_toward(edit descent: Descent, gap: Lane) {
  lane = descent.spot().lane
  if gap != lane {
    play_turn(edit descent, if gap < lane { :left } else { :right })
  }
}

fn play_turn(edit descent: Descent, choice: Action) {
  require descent.pull is none and 0 <= descent.spot().depth < descent.shaft.size <= 8
  require descent.turns.size < descent.cave.lamp
  spec spot = old descent.spot()
  spec made = move(old descent.shaft[spot.depth], spot, choice, is_lit: true)
  claim succeeds and descent.pull is none and descent.turns.size == old descent.turns.size + 1
  claim descent.cave == old descent.cave and descent.shaft == old descent.shaft
  claim descent.spot() == made.to
  claim if made.bump is none { descent.bumps() == old descent.bumps() }
  claim never panics

  descent.send(all_short, Surge { roll: 0, aim: 0 }, Moment.epoch())
  descent.pick(Pick { member_id: "", choice }, 1)
}
