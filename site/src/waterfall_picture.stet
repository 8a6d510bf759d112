// A leg's waterfall, as four streams: one for each place in a pattern.
import icons { Icon }
import ../../share/flips { Treatment, Waterfall }
import ../../share/leg { Leg }
import ./signs { TugMark }

// For both ends of the rope, and the report. A single descent has none.
pub view WaterfallCard(leg: Leg?) {
  if leg is some(shown) {
    <section class="card stack" aria-label="The waterfall">
      <h2>"Leg {shown.stage.number}'s waterfall"</h2>
      <WaterfallPicture waterfall={shown.waterfall}/>
    </section>
  }
}

pub view WaterfallPicture(waterfall: Waterfall) {
  <ol class="streams" aria-label="What the waterfall does to each tug">
    for place, treatment in waterfall key place {
      <li>
        <Stream treatment={treatment}/>
        <Effect treatment={treatment}/>
        <strong><span class="place">"Tug {place + 1}: "</span>{title(treatment)}</strong>
        <small>{in_words(treatment)}</small>
      </li>
    }
  </ol>
}

table title(treatment: Treatment) -> Str {
  :steady    => "Steady"
  :stretches => "Stretches"
  :clips     => "Clips"
  :wild      => "Wild"
}

table in_words(treatment: Treatment) -> Str {
  :steady    => "Never flips"
  :stretches => "Can only turn short into long"
  :clips     => "Can only turn long into short"
  :wild      => "Can flip either way"
}

// A steady stream falls straight, one that stretches fans out, and one that clips narrows.
view Stream(treatment: Treatment) {
  <svg class="stream {treatment.name}" viewBox="0 0 80 48" aria-hidden="true">
    match treatment {
      :steady => {
        <path class="water" d="M35 4 H45 V44 H35 Z"/>
        <path class="foam" d="M40 4 V44"/>
      }
      :stretches => {
        <path class="water" d="M35 4 H45 Q46 28 66 44 H14 Q34 28 35 4 Z"/>
        <path class="foam" d="M38 4 Q37 28 26 44 M40 4 V44 M42 4 Q43 28 54 44"/>
      }
      :clips => {
        <path class="water" d="M14 4 H66 Q46 20 45 44 H35 Q34 20 14 4 Z"/>
        <path class="foam" d="M26 4 Q37 20 38 44 M40 4 V44 M54 4 Q43 20 42 44"/>
      }
      :wild => {
        <path class="water" d="M20 4 H60 q8 7 0 14 t2 13 t4 13 H14 q12 -6 5 -13 t1 -13 t0 -14 Z"/>
        <path
          class="foam"
          d="M29 4 q7 7 0 14 t0 13 t-2 13 M40 4 q-7 7 0 14 t0 13 t0 13 M51 4 q7 7 0 14 t0 13 t3 13"
        />
        <path class="spray" d="M10 20 h0 M6 33 h0 M71 14 h0 M74 30 h0"/>
      }
    }
    <path class="rock" d="M8 3 H72"/>
    <path class="pool" d="M8 45 H72"/>
  </svg>
}

view Effect(treatment: Treatment) {
  <span class="effect" aria-hidden="true">
    match treatment {
      :steady => <Icon name={icons.shield_check}/>
      :stretches => {
        <TugMark tug={:short}/><Icon name={icons.arrow_right}/><TugMark tug={:long}/>
      }
      :clips => {
        <TugMark tug={:long}/><Icon name={icons.arrow_right}/><TugMark tug={:short}/>
      }
      :wild => {
        <TugMark tug={:short}/><Icon name={icons.arrow_left_right}/><TugMark tug={:long}/>
      }
    }
  </span>
}
