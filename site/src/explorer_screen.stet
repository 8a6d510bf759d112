// What the explorer sees, underground.
import widgets/shortcuts { Command }
import ../../share/tugs { Pattern, Tug }
import ../../src/parties { ShownParty }
import ../../src/rope
import ../../src/sight { ExplorerSight, ExplorerTurn }
import ./descent_header { CallOffButton, DescentHeader }
import ./narration
import ./shaft_picture { ShaftPicture }
import ./signs { ActionName, Marks }
import ./tug_pad { TugPad }
import ./waterfall_picture { WaterfallCard }

type Key = tug(Tug) | undo

const keys: List<Command<Key>> = [
  Command { id: :tug(:short), label: "A short tug", keys: "s" },
  Command { id: :tug(:long), label: "A long tug", keys: "l" },
  Command { id: :undo, label: "Undo a tug", keys: "backspace" },
]

pub view ExplorerScreen(party: ShownParty, seen: ExplorerSight) {
  live ledge = seen.ledges[seen.spot.depth]
  live is_lit = seen.progress.lamp_left > 0
  var draft = List<Tug>()
  var listener = shortcuts.Listener()

  fn press(pressed: Key) {
    match pressed {
      :tug(tug) => if @draft.size < 4 and seen.sent is none { @draft.push(tug) }
      :undo => _ = @draft.pop()
    }
  }

  fn send(pattern: Pattern) {
    await Server.rope.send(party.id, seen.progress.turn, pattern)
    @draft.clear()
  }

  <main
    class="flow"
    on.keydown={if @listener.press(event, keys) is some(pressed) { press(pressed) }}
  >
    <DescentHeader party={party} progress={seen.progress} duty="You're the explorer"/>
    <div class="underground">
      <ShaftPicture
        ledges={seen.ledges}
        ledge_count={party.plan.cave.ledges}
        moves={seen.past.map(turn => turn.move)}
        light={if @is_lit { :lamp } else { :dark }}
        label="The shaft. {narration.way_down(@ledge, seen.spot)}"
      />
      <div class="stack">
        <section class="card stack" aria-label="Your signal" tabindex="-1">
          <div class="situation" role="status">
            <p class="way-down">{narration.way_down(@ledge, seen.spot)}</p>
            if narration.warning(@ledge, seen.spot) is some(warning) {
              <p class="alert warning">{warning}</p>
            }
            if not @is_lit { <p class="alert danger">{narration.lamp_is_out}</p> }
          </div>
          match seen.sent {
            some(sent) => <Waiting sent={sent}/>
            none => <TugPad code={party.plan.code} draft={edit @draft} on.send={await send(value)}/>
          }
        </section>
        <LastTurn turn={seen.past.last()}/>
        <WaterfallCard leg={party.leg}/>
        <CallOffButton party={party} number={seen.progress.turn.descent}/>
      </div>
    </div>
  </main>
}

view Waiting(sent: Pattern) {
  <div class="waiting">
    <Marks pattern={sent}/>
    <p>"Your tugs have gone up through the waterfall."</p>
    <p class="muted">"Waiting for the crew to decide what they felt…"</p>
  </div>
}

view LastTurn(turn: ExplorerTurn?) {
  <div role="status">
    if turn is some(last) {
      <div class="card last-turn" class.bumped={last.move.bump is not none}>
        <span><small class="muted">"You sent"</small><Marks pattern={last.sent}/></span>
        <span><small class="muted">"The crew chose"</small><ActionName meaning={last.taken}/></span>
        <strong>{narration.result(last.move)}</strong>
      </div>
    }
  </div>
}
