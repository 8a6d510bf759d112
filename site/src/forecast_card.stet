// What the waterfall could do to the party's code.
import ../../share/code { Action, Code, Damage, Verdict }
import ../../share/flips { Waterfall }
import ../../share/leg { Leg, waterfall_of }
import ../../share/tugs { Pattern, written }
import ./signs { ActionIcon, Marks }

pub view ForecastCard(code: Code, leg: Leg?) {
  live damages = code.damages(waterfall_of(leg))

  <section class="card stack" aria-label="Waterfall forecast">
    <hgroup>
      <h2>"Waterfall forecast"</h2>
      <p>
        if leg is none {
          "The waterfall can flip any one of your code's 16 tugs."
        } else {
          "This waterfall can flip {@damages.size} of your code's 16 tugs, one at a time."
        }
      </p>
    </hgroup>
    if code.twins() is none {
      <Damages damages={@damages}/>
      <p class="verdict">{in_words(code.verdict(leg))}</p>
      <details>
        <summary>"Every pattern that could arrive"</summary>
        <PatternMap code={code} waterfall={waterfall_of(leg)}/>
      </details>
    } else {
      <p class="empty">"Give each action a pattern of its own, and see how the code holds up."</p>
    }
  </section>
}

table effect(damage: Damage) -> Str {
  :clear      => "still read clearly"
  :doubtful   => "leave the crew guessing"
  :misleading => "pass for another action"
}

view Damages(damages: List<Damage>) {
  <div class="meter" aria-hidden="true">
    for i, damage in damages.sorted_by(it => Int(it)) key i { <span class={damage.name}></span> }
  </div>
  <ul class="damages">
    for damage in Damage.all {
      <li>
        <strong class="count {damage.name}">"{damages.count(it => it == damage)}"</strong>
        {effect(damage)}
      </li>
    }
  </ul>
}

table in_words(verdict: Verdict) -> Str {
  :survives           => "This code survives every flip that this waterfall can make."
  :misleads           => "Two of your patterns are only one tug apart, so the crew can be fooled and never know it."
  :can_be_bettered    => "The crew will always notice a flip, but there are codes that leave less to guess."
  :cannot_be_bettered => "The crew will always notice a flip, and no such code leaves less to guess. Agree on what to do when in doubt."
}

// In this order, patterns that are side by side on the map differ by one tug.
const halves = ["..", ".-", "--", "-."]

view PatternMap(code: Code, waterfall: Waterfall) {
  <ul class="map">
    for start in halves {
      for ending in halves {
        <MapCell code={code} waterfall={waterfall} heard={written("{start}{ending}")}/>
      }
    }
  </ul>
}

view MapCell(code: Code, waterfall: Waterfall, heard: Pattern) {
  live meanings = code.could_mean(heard, waterfall)

  <li class.exact={code.meaning_of(heard) is not none} class.doubtful={@meanings.size > 1}>
    <Marks pattern={heard}/>
    <span class="meanings">
      for meaning in @meanings { <ActionIcon meaning={meaning}/> }
    </span>
    <small>{reading(code, heard, @meanings)}</small>
  </li>
}

fn reading(code: Code, heard: Pattern, meanings: [Action]) -> Text {
  if meanings.is_empty() { return "Nothing" }
  meanings
    .map(it => if code.pattern_for(it) == heard { Text(it.label) } else { "{it.label} garbled" })
    .join(", or ")
}
