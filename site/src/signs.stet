// How tugs and actions are drawn, wherever they appear.
import icons { Icon }
import ../../share/code { Action }
import ../../share/tugs { Tug }

pub view TugMark(tug: Tug) { <span class="tug {tug.name}"></span> }

pub view Marks(pattern: [Tug]) {
  <span class="marks" role="img" aria-label={tugs.spoken(pattern)}>
    for place, tug in pattern key place { <TugMark tug={tug}/> }
  </span>
}

table icon_for(meaning: Action) -> icons.Drawing {
  :lower => icons.arrow_down
  :hold  => icons.hand
  :left  => icons.arrow_left
  :right => icons.arrow_right
}

pub view ActionIcon(meaning: Action) {
  <span class="action-icon {meaning.name}"><Icon name={icon_for(meaning)}/></span>
}

pub view ActionName(meaning: Action) {
  <span class="action-name"><ActionIcon meaning={meaning}/>{meaning.label}</span>
}
