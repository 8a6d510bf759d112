// How a descent went. This is where the crew first sees the shaft, and what was really sent.
import icons { Icon }
import ../../share/code { Action }
import ../../src/logbook { Report }
import ../../src/underground
import ./hidden_tab { RefreshWhileHidden }
import ./layout { Shell }
import ./narration
import ./party_title { PartyTitle }
import ./shaft_picture { ShaftPicture }
import ./signs { ActionName, Marks, StarRow }
import ./turn_table { TurnTable }
import ./waterfall_picture { WaterfallCard }

view ReportScreen(id: Text, number: Int) at "/parties/{id}/descents/{number}" in Shell {
  live report = await Server.logbook.report(id, number)
  live sight = await Server.underground.look(id)

  // This is none until the person scrubs back through the turns.
  var replayed: Int? = none
  live turns_shown = @replayed else @report.turns.size

  <RefreshWhileHidden/>
  <PartyTitle usual="Descent {number}" sight={@sight}/>
  <main class="flow">
    if @sight is not :in_camp {
      <p class="alert warning summons" role="status">
        "Another descent has begun. " <a href="/parties/{id}">"Go to the rope"</a>
      </p>
    }
    <header>
      <hgroup>
        <p class="eyebrow">
          "Descent {number} · "
          if @report.summary.leg is some(leg) { "Leg {leg.stage.number} of 3 · " }
          {@report.summary.cave.title}
        </p>
        <h1 class={@report.summary.outcome.name}>{headline(@report)}</h1>
        <p>
          "{@report.summary.explorer} explored, with {narration.listed(@report.crew)} on the rope."
        </p>
      </hgroup>
      <a class="button primary" href="/parties/{id}"><Icon name={icons.tent}/>"Back to camp"</a>
    </header>
    <Figures report={@report}/>
    <div class="story">
      <Replay report={@report} turns_shown={@turns_shown} on.scrub={@replayed = value}/>
      <div class="stack">
        <WaterfallCard leg={@report.summary.leg}/>
        <CodeUsed report={@report}/>
        <TurnTable turns={@report.turns} last_signal={@report.last_signal} current={@replayed}/>
      </div>
    </div>
  </main>
}

fn headline(report: Report) -> Text {
  match report.summary.outcome {
    :reached_bottom if report.summary.bumps == 0 => "To the bottom, without a scratch!"
    :reached_bottom => "You reached the bottom!"
    :too_many_bumps => "Three bumps. Up comes the rope."
    :called_off => "{report.called_off_by else "Someone"} called it off."
  }
}

view Figures(report: Report) {
  <dl class="stats">
    if report.stars is some(stars) {
      <div><dt>"Stars"</dt><dd><StarRow stars={stars}/></dd></div>
    }
    <div>
      <dt>"Ledges passed"</dt><dd>"{report.summary.depth} of {report.summary.cave.ledges}"</dd>
    </div>
    <div><dt>"Bumps"</dt><dd>"{report.summary.bumps}"</dd></div>
    <div><dt>"Signals garbled"</dt><dd>"{report.garbled} of {report.signals}"</dd></div>
    if report.garbled_turns > 0 {
      <div>
        <dt>"Understood anyway"</dt><dd>"{report.understood} of {report.garbled_turns}"</dd>
      </div>
    }
  </dl>
}

view Replay(report: Report, turns_shown: Int, on.scrub: Int) {
  <div class="replay">
    if not report.turns.is_empty() {
      <label>
        if turns_shown == 0 { "Replay: at the top" } else { "Replay: after turn {turns_shown}" }
        <input
          type="range"
          aria-label="Replay"
          min="0"
          max={report.turns.size}
          value={turns_shown}
          on.input={on.scrub(value)}
        />
      </label>
    }
    <ShaftPicture
      ledges={report.shaft}
      ledge_count={report.shaft.size}
      moves={report.turns[..turns_shown].map(turn => turn.move)}
      light={:whole}
      label="The whole shaft, and the way that the explorer went"
    />
  </div>
}

view CodeUsed(report: Report) {
  <ul class="card code-used" aria-label="The code that you used">
    for meaning in Action.all {
      <li><ActionName meaning={meaning}/><Marks pattern={report.code.pattern_for(meaning)}/></li>
    }
  </ul>
}
