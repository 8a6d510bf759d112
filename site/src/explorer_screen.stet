// What the explorer sees, underground.
import ../../src/parties { ShownParty }
import ../../src/sight { ExplorerSight }
import ./narration
import ./shaft_picture { ShaftPicture }

pub view ExplorerScreen(party: ShownParty, seen: ExplorerSight) {
  live ledge = seen.ledges[seen.spot.depth]

  <main class="flow">
    <div class="underground">
      <ShaftPicture
        ledges={seen.ledges}
        ledge_count={party.plan.cave.ledges}
        moves={seen.past.map(turn => turn.move)}
        light={if seen.progress.lamp_left > 0 { :lamp } else { :dark }}
        label="The shaft. {narration.way_down(@ledge, seen.spot)}"
      />
      <div class="stack">
        <p class="way-down">{narration.way_down(@ledge, seen.spot)}</p>
        if narration.warning(@ledge, seen.spot) is some(warning) {
          <p class="alert warning">{warning}</p>
        }
      </div>
    </div>
  </main>
}
