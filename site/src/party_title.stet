// The title of a tab on any of a party's screens, which says when it's this person's move.
import ../../src/sight { Sight }

pub view PartyTitle(usual: Str, sight: Sight) {
  <title>{summons(sight) else usual}</title>
}

fn summons(sight: Sight) -> Str? {
  match sight {
    :explorer(seen) if seen.sent is none => "Your signal!"
    :crew(seen) if seen.heard is not none => "Your pick!"
    else => none
  }
}
