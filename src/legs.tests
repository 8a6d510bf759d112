// Playing an expedition's legs, for the scenes that need some behind them.
import ./friends { Friends }
import ./planning

pub type Ending = won(bumps: Int) | lost_at_the_bottom | called_off

pub fn name_explorer(friends: Friends, name: Str) {
  friends.ann.send(Server.planning.name_explorer(friends.party_id, friends.id_of(name)))
}

// This friend explores the next descent, and it ends in this way.
pub fn play_leg(friends: Friends, explorer: Str, ending: Ending) {
  name_explorer(friends, explorer)
  friends.begin()
  match ending {
    :won(bumps) => {
      bump_the_first_ledge(friends, bumps)
      _ = friends.play_to_the_bottom()
    }
    :lost_at_the_bottom => lose_at_the_bottom(friends)
    :called_off => friends.call_off()
  }
}

// It has no hazard, and no two gaps side by side.
fn bump_the_first_ledge(friends: Friends, bumps: Int) {
  if bumps > 0 and friends.safe_action() is :lower { friends.play_turn(:left) }
  for _ in 0..bumps { friends.play_turn(:lower) }
}

// Swings over the last gap until the lamp is out, so that going through it is the third bump.
fn lose_at_the_bottom(friends: Friends) {
  bump_the_first_ledge(friends, 1)
  last = friends.party().plan.cave.ledges - 1
  while friends.explorer_sight().spot.depth < last or friends.safe_action() is not :lower {
    friends.play_turn(friends.safe_action())
  }

  while friends.explorer_sight().progress.lamp_left > 0 {
    friends.play_turn(if friends.explorer_sight().spot.lane == 0 { :right } else { :left })
    friends.play_turn(friends.safe_action())
  }

  if friends.explorer_sight().progress.bumps < 2 { friends.play_turn(:hold) }
  friends.play_turn(:lower)
}
