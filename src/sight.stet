// What each end of the rope knows while a descent goes on. Nothing else of it leaves the server.
import ../share/cave { Ledge, Move, Spot }
import ../share/code { Action }
import ../share/tugs { Pattern }
import ./descent { Descent, TurnId }
import ./picks { Pick }

pub type Sight = in_camp | explorer(ExplorerSight) | crew(CrewSight)

// Both ends know this much.
pub data Progress { turn: TurnId, depth: Int, bumps: Int, lamp_left: Int }

fn progress(descent: Descent) -> Progress {
  Progress {
    turn: descent.turn_id(),
    depth: descent.spot().depth,
    bumps: descent.bumps(),
    lamp_left: descent.lamp_left(),
  }
}

// `ledges` has those that were passed, and those that the lamp reaches. `sent` is the pattern that
// the crew is puzzling over, as it left the explorer's hands.
pub data ExplorerSight {
  progress: Progress,
  spot: Spot,
  ledges: List<Ledge>,
  sent: Pattern?,
  past: List<ExplorerTurn>,
}

pub data ExplorerTurn { sent: Pattern, taken: Action, move: Move }

pub fn for_explorer(descent: Descent) -> ExplorerSight {
  spot = descent.spot()
  reach = if descent.lamp_left() > 0 { 3 } else { 1 }
  ExplorerSight {
    progress: progress(descent),
    spot,
    ledges: descent.shaft[..min(spot.depth + reach, descent.shaft.size)],
    sent: descent.pull?.signal.sent,
    past: descent.turns.map(turn => ExplorerTurn {
      sent: turn.signal.sent,
      taken: turn.taken,
      move: turn.move,
    }),
  }
}

// `haulable` is the action that this person could take now without a majority.
pub data CrewSight {
  progress: Progress,
  heard: Pattern?,
  picks: List<Pick>,
  haulable: Action?,
  past: List<CrewTurn>,
}

pub data CrewTurn { heard: Pattern, taken: Action, was_bump: Bool }

pub fn for_crew(descent: Descent, member_id: Str, now: Moment) -> CrewSight {
  CrewSight {
    progress: progress(descent),
    heard: descent.pull?.signal.heard,
    picks: descent.pull?.picks else [],
    haulable: descent.haulable(member_id, now),
    past: descent.turns.map(turn => CrewTurn {
      heard: turn.signal.heard,
      taken: turn.taken,
      was_bump: turn.move.bump is not none,
    }),
  }
}
