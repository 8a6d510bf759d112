// The rules, for a visitor and for anyone who has forgotten them mid-descent.
import icons { Icon }
import widgets/dialog
import ../../share/tugs { written }
import ./signs { ActionIcon, Marks }
import ./sprites { Bats, LooseRock }
import ./waterfall_picture { WaterfallPicture }

pub view HowToPlay() {
  <ol class="steps">
    <li>
      <div class="figure"><Marks pattern={written(".--.")}/>"="<ActionIcon meaning={:left}/></div>
      <h3>"Invent a code"</h3>
      <p>
        "Give lowering, holding, swinging left and swinging right a pattern of four tugs each. The host names one explorer, and the code locks as they go down."
      </p>
    </li>
    <li>
      <div class="figure">
        <Marks pattern={written(".--.")}/>
        <Icon name={icons.droplets} class="water"/>
        <Marks pattern={written(".-..")} against={written(".--.")}/>
      </div>
      <h3>"Tug, and hope"</h3>
      <p>
        "Only the explorer sees the ledges, and sends one pattern a turn. The waterfall may flip one tug, and the crew picks an action from what arrives. No shouting!"
      </p>
    </li>
    <li>
      <svg class="figure" viewBox="40 30 670 90" aria-hidden="true">
        <Bats/>
        <g transform="translate(320 0)"><LooseRock/></g>
      </svg>
      <h3>"Bump fewer than three times"</h3>
      <p>
        "Ledges and walls are bumps. Hold still for bats, but never under loose rock. Once the lamp burns out, every turn is a bump."
      </p>
    </li>
  </ol>
  <div class="expeditions">
    <div>
      <h3>"Go on an expedition"</h3>
      <p>
        "In camp, the host can start an expedition: three legs, in ever deeper caves, and nobody explores two in a row. Each leg has a new waterfall, which treats each of the four tugs in one of these ways. Everyone sees it first, so invent a code to suit it."
      </p>
      <p>
        "A leg that you win earns 3 stars less its bumps. One that's lost or called off earns none, and no leg is played twice. Finish all three for a total out of 9, and try to beat your party's best."
      </p>
    </div>
    <WaterfallPicture waterfall={[:steady, :stretches, :clips, :wild]}/>
  </div>
}

pub view HowToPlayButton() {
  var is_open = false

  <button class="ghost small" aria-label="How to play" on.click={@is_open = true}>
    <Icon name={icons.book_open}/>
    <span class="wide-only">"How to play"</span>
  </button>
  if @is_open {
    <dialog.Dialog class="rules" aria-label="The rules" on.close={@is_open = false}>
      <h2>"How to play"</h2>
      <HowToPlay/>
      <footer><button class="primary" on.click={@is_open = false}>"Got it"</button></footer>
    </dialog.Dialog>
  }
}
