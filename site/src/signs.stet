// How tugs, actions and stars are drawn, wherever they appear.
import icons { Icon }
import ../../share/code { Action }
import ../../share/leg { stars_per_leg }
import ../../share/tugs { Pattern, Tug }

pub view TugMark(tug: Tug, ...span) {<span class="tug {tug.name}" ...></span>}

// Any tug that differs from its place in `against` stands out.
pub view Marks(pattern: Pattern, against: Pattern? = none, ...span) {
  <span class="marks" role="img" aria-label={tugs.spoken(pattern)} ...>
    for place, tug in pattern key place {
      <TugMark tug={tug} class.differs={against is some(other) and other[place] != tug}/>
    }
  </span>
}

table icon_for(meaning: Action) -> icons.Drawing {
  :lower => icons.arrow_down
  :hold  => icons.hand
  :left  => icons.arrow_left
  :right => icons.arrow_right
}

pub view ActionIcon(meaning: Action) {
  <span class="action-icon {meaning.name}"><Icon name={icon_for(meaning)}/></span>
}

pub view ActionName(meaning: Action) {
  <span class="action-name"><ActionIcon meaning={meaning}/>{meaning.label}</span>
}

pub view StarRow(stars: Int) {
  <span class="stars" role="img" aria-label={stars.with_noun("star", "stars")}>
    for i in 0..stars_per_leg { <Icon name={icons.star} class.earned={i < stars}/> }
  </span>
}
