// How an expedition went, once its third leg has ended.
import icons { Icon }
import ../../share/leg { most_stars }
import ../../src/expeditions { Scorecard }

pub view Ending(scorecard: Scorecard) {
  live is_record = scorecard.total > (scorecard.earlier_best else 0)

  <div class="ending" class.record={@is_record} role="status">
    <p class="eyebrow">"Expedition finished"</p>
    <span class="sky" aria-hidden="true">
      for i in 0..most_stars {
        <Icon name={icons.star} class.earned={i < scorecard.total}/>
      }
    </span>
    <p class="final">"{scorecard.total} of {most_stars} stars"</p>
    <p class="standing">{standing(scorecard)}</p>
  </div>
}

fn standing(scorecard: Scorecard) -> Text {
  match scorecard.earlier_best {
    none => "That's the party's first finish, and now the score to beat."
    some(best) if scorecard.total > best => "A new best! That beats the party's {best}."
    some(best) if scorecard.total == best => "That equals the party's best, but doesn't beat it."
    some(best) => "That doesn't beat the party's best of {best}."
  }
}
