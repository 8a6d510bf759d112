// The party's expedition, leg by leg, and the score to beat.
import icons { Icon }
import widgets/dialog
import ../../share/leg { Leg, most_stars, Stage }
import ../../src/expeditions { Scorecard }
import ../../src/parties { ShownParty }
import ./ending { Ending }
import ./roles
import ./signs { StarRow }

pub view ExpeditionCard(party: ShownParty) {
  <section class="card stack" aria-label="Expedition">
    <div class="heading">
      <hgroup>
        match party.leg {
          some(leg) => {
            <h2>"Expedition: leg {leg.stage.number} of 3"</h2>
            <p class="total">"{party.scorecard?.total else 0} of {most_stars} stars so far"</p>
          }
          none => {
            <h2>"Expedition"</h2>
            <p>"Three descents, each with its own waterfall to invent a code for."</p>
          }
        }
      </hgroup>
      if party.best is some(best) {
        <span class="badge best">
          <Icon name={icons.trophy}/>"Party best: {best} of {most_stars}"
        </span>
      }
    </div>
    if party.scorecard is some(scorecard) {
      if party.leg is none { <Ending scorecard={scorecard}/> }
      <Legs party={party} scorecard={scorecard}/>
    }
    match party.leg {
      some(leg) => if party.am_host { <AbandonButton party_id={party.id} leg={leg}/> }
      none if party.am_host => <button
        class="start"
        on.click={await Server.expeditions.start(party.id)}
      >
        <Icon name={icons.map}/>
        "Start an expedition"
      </button>
      none => <p class="muted">"The host can start an expedition."</p>
    }
  </section>
}

view Legs(party: ShownParty, scorecard: Scorecard) {
  live named = roles.explorer_name(party)

  <ol class="legs">
    for i, stage in Stage.all key i {
      is_next = party.leg?.stage == some(stage)
      <li aria-current={if is_next { "step" }}>
        <small class="muted">"Leg {stage.number}"</small>
        <strong>{stage.cave.title}</strong>
        match scorecard.scores.get(i) {
          some(score) => {
            <small>"{score.explorer} explored"</small>
            <span class="result">
              <StarRow stars={score.stars}/>
              <a
                href="/parties/{party.id}/descents/{score.descent}"
                aria-label="Report on leg {stage.number}"
              >
                "Report"
              </a>
            </span>
          }
          none if is_next => <small>
            if party.hitch is none and @named is some(name) {
              "Up next, with {name} exploring"
            } else {
              "Up next"
            }
          </small>
          none => <small class="muted">"Still to come"</small>
        }
      </li>
    }
  </ol>
}

view AbandonButton(party_id: Str, leg: Leg) {
  <button
    class="ghost small abandon"
    on.click={
      shown = copy leg
      detail = "Its stars won't count toward the party's best. The legs that you've played stay in the logbook."
      question = "Abandon the expedition?"
      if await dialog.confirm(question, detail, "Abandon it", "Keep going", is_destructive: true) {
        await Server.expeditions.abandon(party_id, shown)
      }
    }
  >
    <Icon name={icons.flag}/>
    "Abandon the expedition"
  </button>
}
