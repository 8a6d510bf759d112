// The heading and the gauges that both ends of the rope have.
import browser
import icons { Icon }
import widgets/dialog
import ../../share/cave { bump_limit, Cave }
import ../../src/parties { ShownParty }
import ../../src/sight { Progress }
import ../../src/underground
import ./sound

pub view DescentHeader(party: ShownParty, progress: Progress, duty: Str) {
  var bumps_heard = progress.bumps

  // A descent begins at the camp's address, so the page may still be scrolled down.
  task show_top { window.scroll_to(0, 0) }

  task thud {
    restart on progress.bumps

    if progress.bumps > @bumps_heard { sound.play_bump() }
    @bumps_heard = progress.bumps
  }

  <header>
    <hgroup>
      <p class="eyebrow">{duty}</p>
      <h1>
        if party.leg is some(leg) { "Leg {leg.stage.number}: " }
        {party.plan.cave.title}
      </h1>
    </hgroup>
    <Gauges chosen={party.plan.cave} progress={progress}/>
  </header>
}

view Gauges(chosen: Cave, progress: Progress) {
  <dl class="gauges">
    <div class="depth">
      <dt><Icon name={icons.arrow_down_to_line}/>"Ledges"</dt>
      <dd>
        "{progress.depth} of {chosen.ledges}"<Pips lit={progress.depth} total={chosen.ledges}/>
      </dd>
    </div>
    <div class="bumps">
      <dt><Icon name={icons.zap}/>"Bumps"</dt>
      <dd>"{progress.bumps} of {bump_limit}"<Pips lit={progress.bumps} total={bump_limit}/></dd>
    </div>
    <div class="lamp">
      <dt><Icon name={icons.flashlight}/>"Lamp"</dt>
      <dd>
        if progress.lamp_left == 0 {
          "Out!"
        } else {
          "{progress.lamp_left.with_noun("turn", "turns")}"
        }
        <Pips lit={progress.lamp_left} total={chosen.lamp}/>
      </dd>
    </div>
  </dl>
}

view Pips(lit: Int, total: Int) {
  <span class="pips" aria-hidden="true">
    for i in 0..total { <span class.lit={i < lit}></span> }
  </span>
}

pub view CallOffButton(party: ShownParty, number: Int) {
  <button
    class="ghost small call-off"
    on.click={
      detail = if party.leg is none {
        "It will end for everyone, and go in the logbook as it stands."
      } else {
        "It will end for everyone. This leg will earn no stars, and can't be played again."
      }

      question = "Call off the descent?"
      if await dialog.confirm(question, detail, "Call it off", "Keep going", is_destructive: true) {
        await Server.underground.call_off(party.id, number)
      }
    }
  >
    <Icon name={icons.flag}/>
    "Call off the descent"
  </button>
}
