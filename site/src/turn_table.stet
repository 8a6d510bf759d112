// Every turn of a descent that has ended, from both ends of the rope.
import fields
import extra/data_table
import ../../src/logbook { ReportedTurn }
import ./narration
import ./signs { ActionName, Marks }

data Line { number: Int }

Line is fields.Fields

// `current` is the number of the turn that the replay is at.
pub view TurnTable(turns: List<ReportedTurn>, current: Int?) {
  live columns = [
    data_table.column("turn", "Turn", has_data: false),
    data_table.column("meant", "Meant", has_data: false),
    data_table.column("sent", "Sent", has_data: false),
    data_table.column("heard", "Arrived", has_data: false),
    data_table.column("taken", "Crew chose", has_data: false),
    data_table.column("result", "Result", has_data: false),
  ]
  live lines = data_table.table(
    List.filled_by(turns.size, i => Line { number: i + 1 }),
    line => "{line.number}",
    @columns,
    data_table.Query { page_size: 50 },  // No descent has more turns than that.
  )

  <div class="turns">
    <data_table.Table table={@lines} label="Turns" empty="Nobody had worked the rope yet.">
      view cell(line, field) {
        turn = turns[line.number - 1]
        match field {
          "turn" => <span class.current={current == some(line.number)}>"Turn {line.number}"</span>
          "meant" => if turn.meant is some(meant) {
            <ActionName meaning={meant}/>
          } else {
            "Not in the code"
          }
          "sent" => <Marks pattern={turn.sent}/>
          "heard" => <Marks pattern={turn.heard} against={turn.sent}/>
          "taken" => <ActionName meaning={turn.taken}/>
          else => <span class.bumped={turn.move.bump is not none}>
            {narration.result(turn.move)}
          </span>
        }
      }
    </data_table.Table>
    <p class="muted">
      <small>
        "A hollow " <span class="hue">"blue "</span> "tug is one that the waterfall flipped."
      </small>
    </p>
  </div>
}
