// What the waterfall could do to the party's code.
import ../../share/code { Action, Code, Damage, most_clear_flips }
import ../../share/tugs { Pattern, written }
import ./signs { ActionIcon, Marks }

pub view ForecastCard(code: Code) {
  <section class="card stack" aria-label="Waterfall forecast">
    <hgroup>
      <h2>"Waterfall forecast"</h2>
      <p>"The waterfall can flip any one of your code's 16 tugs."</p>
    </hgroup>
    if code.twins() is none {
      <Damages damages={code.damages()}/>
      <details>
        <summary>"Every pattern that could arrive"</summary>
        <PatternMap code={code}/>
      </details>
    } else {
      <p class="empty">"Give each action a pattern of its own, and see how the code holds up."</p>
    }
  </section>
}

table effect(damage: Damage) -> Str {
  :clear      => "still read clearly"
  :doubtful   => "leave the crew guessing"
  :misleading => "pass for another action"
}

view Damages(damages: List<Damage>) {
  <div class="meter" aria-hidden="true">
    for i, damage in damages.sorted_by(it => Int(it)) key i { <span class={damage.name}></span> }
  </div>
  <ul class="damages">
    for damage in Damage.all {
      <li>
        <strong class="count {damage.name}">"{damages.count(it => it == damage)}"</strong>
        {effect(damage)}
      </li>
    }
  </ul>
  <p class="verdict">{verdict(damages)}</p>
}

fn verdict(damages: [Damage]) -> Str {
  if damages.has(:misleading) {
    "Two of your patterns are only one tug apart, so the crew can be fooled and never know it."
  } else if damages.count(it => it is :clear) < most_clear_flips {
    "The crew will always notice a flip, but there are codes that leave less to guess."
  } else {
    "The crew will always notice a flip, and no such code leaves less to guess. Agree on what to do when in doubt."
  }
}

// In this order, patterns that are side by side on the map differ by one tug.
const halves = ["..", ".-", "--", "-."]

view PatternMap(code: Code) {
  <ul class="map">
    for start in halves {
      for ending in halves {
        <MapCell code={code} heard={written("{start}{ending}")}/>
      }
    }
  </ul>
}

view MapCell(code: Code, heard: Pattern) {
  live meanings = code.could_mean(heard)

  <li class.exact={code.meaning_of(heard) is not none} class.doubtful={@meanings.size > 1}>
    <Marks pattern={heard}/>
    <span class="meanings">
      for meaning in @meanings { <ActionIcon meaning={meaning}/> }
    </span>
    <small>{reading(code, heard, @meanings)}</small>
  </li>
}

fn reading(code: Code, heard: Pattern, meanings: [Action]) -> Text {
  if meanings.is_empty() { return "Nothing" }
  meanings
    .map(it => if code.pattern_for(it) == heard { Text(it.label) } else { "{it.label} garbled" })
    .join(", or ")
}
