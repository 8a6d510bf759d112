// Playing an expedition's legs, for the scenes that need some behind them.
import ./friends { Friends }
import ./planning

pub type Ending = won(bumps: Int) | lost_at_the_bottom | called_off

pub fn name_explorer(friends: Friends, name: Str) {
  friends.ann.send(Server.planning.name_explorer(friends.party_id, friends.id_of(name)))
}

// Bo or Cy explores the next descent, and it ends in this way.
pub fn play_leg(friends: Friends, explorer: Str, ending: Ending) {
  name_explorer(friends, explorer)
  friends.begin()

  // The helpers take Cy for the explorer.
  team = if explorer == "Cy" {
    copy friends
  } else {
    Friends { ..friends, bo: copy friends.cy, cy: copy friends.bo }
  }

  match ending {
    :won(bumps) => {
      bump_the_first_ledge(team, bumps)
      _ = team.play_to_the_bottom()
    }
    :lost_at_the_bottom => lose_at_the_bottom(team)
    :called_off => team.call_off()
  }
}

// It has no hazard, and no two gaps side by side.
fn bump_the_first_ledge(team: Friends, bumps: Int) {
  if bumps > 0 and team.safe_action() is :lower { team.play_turn(:left) }
  for _ in 0..bumps { team.play_turn(:lower) }
}

// Swings over the last gap until the lamp is out, so that going through it is the third bump.
fn lose_at_the_bottom(team: Friends) {
  bump_the_first_ledge(team, 1)
  last = team.party().plan.cave.ledges - 1
  while team.explorer_sight().spot.depth < last or team.safe_action() is not :lower {
    team.play_turn(team.safe_action())
  }

  while team.explorer_sight().progress.lamp_left > 0 {
    team.play_turn(if team.explorer_sight().spot.lane == 0 { :right } else { :left })
    team.play_turn(team.safe_action())
  }

  if team.explorer_sight().progress.bumps < 2 { team.play_turn(:hold) }
  team.play_turn(:lower)
}
