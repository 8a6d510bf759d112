// The rules, for a visitor and for anyone who has forgotten them mid-descent.
import icons { Icon }
import widgets/dialog
import ../../share/tugs { written }
import ./signs { ActionIcon, Marks }
import ./sprites { Bats, LooseRock }

pub view HowToPlay() {
  <ol class="steps">
    <li>
      <div class="figure"><Marks pattern={written(".--.")}/>"="<ActionIcon meaning={:left}/></div>
      <h3>"Invent a code"</h3>
      <p>
        "Give lowering, holding, swinging left and swinging right a pattern of four tugs each. The host names one explorer, and the code locks as they go down."
      </p>
    </li>
    <li>
      <div class="figure">
        <Marks pattern={written(".--.")}/>
        <Icon name={icons.droplets} class="water"/>
        <Marks pattern={written(".-..")} against={written(".--.")}/>
      </div>
      <h3>"Tug, and hope"</h3>
      <p>
        "Only the explorer sees the ledges, and sends one pattern a turn. The waterfall may flip one tug, and the crew picks an action from what arrives. No shouting!"
      </p>
    </li>
    <li>
      <svg class="figure" viewBox="40 30 670 90" aria-hidden="true">
        <Bats/>
        <g transform="translate(320 0)"><LooseRock/></g>
      </svg>
      <h3>"Bump fewer than three times"</h3>
      <p>
        "Ledges and walls are bumps. Hold still for bats, but never under loose rock. Once the lamp burns out, every turn is a bump."
      </p>
    </li>
  </ol>
}

pub view HowToPlayButton() {
  var is_open = false

  <button class="ghost small" aria-label="How to play" on.click={@is_open = true}>
    <Icon name={icons.book_open}/>
    <span class="wide-only">"How to play"</span>
  </button>
  if @is_open {
    <dialog.Dialog class="rules" aria-label="The rules" on.close={@is_open = false}>
      <h2>"How to play"</h2>
      <HowToPlay/>
      <footer><button class="primary" on.click={@is_open = false}>"Got it"</button></footer>
    </dialog.Dialog>
  }
}
