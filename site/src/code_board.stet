// The board on which a party invents its code. Everyone can press its tugs at once.
import ../../share/code { Action, Code }
import ../../share/leg { Leg }
import ../../src/planning
import ./signs { ActionName, TugMark }
import ./waterfall_picture { WaterfallPicture }

pub view CodeBoard(party_id: Str, saved: Code, leg: Leg?) {
  live shown = with_unsaved_tugs(party_id, saved)

  <section class="card stack" aria-label="Your code">
    <hgroup>
      <h2>"Your code"</h2>
      <p>"Press a tug to make it short or long. The whole party shares this board."</p>
    </hgroup>
    <div class="board">
      if leg is some(coming) {
        <div class="line falls">
          <strong>"Leg {coming.stage.number}'s waterfall"</strong>
          <WaterfallPicture waterfall={coming.waterfall}/>
        </div>
      }
      for meaning in Action.all {
        <div class="line">
          <ActionName meaning={meaning}/>
          for place in 0..4 {
            tug = @shown.pattern_for(meaning)[place]
            <button
              aria-label="{meaning.label}, tug {place + 1}: {tug.name}"
              data-allow-double-press=""
              on.click={Server.planning.set_tug(party_id, meaning, place, tug.flipped())}
            >
              <TugMark tug={tug}/>
            </button>
          }
        </div>
      }
    </div>
  </section>
}

// A press shows at once, and goes back by itself if the server refuses it.
fn with_unsaved_tugs(party_id: Str, saved: Code) -> Code {
  var shown = copy saved
  for call in Server.planning.set_tug.pending {
    args = call.args
    if args.party_id == party_id { shown.set_tug(args.meaning, args.place, args.tug) }
  }

  shown
}
