// Every signal of a descent that has ended, from both ends of the rope.
import fields
import extra/data_table
import ../../share/code { Action }
import ../../src/logbook { ReportedSignal, ReportedTurn }
import ./narration
import ./signs { ActionName, Marks }

data Line { number: Int }

Line is fields.Fields

// `current` is the number of the turn that the replay is at.
pub view TurnTable(turns: List<ReportedTurn>, last_signal: ReportedSignal?, current: Int?) {
  live columns = [
    data_table.column("turn", "Turn", has_data: false),
    data_table.column("meant", "Meant", has_data: false),
    data_table.column("sent", "Sent", has_data: false),
    data_table.column("heard", "Arrived", has_data: false),
    data_table.column("taken", "Crew chose", has_data: false),
    data_table.column("result", "Result", has_data: false),
  ]
  live lines = data_table.table(
    List.filled_by(turns.size, i => Line { number: i + 1 }),
    line => "{line.number}",
    @columns,
    data_table.Query { page_size: 50 },  // No descent has more turns than that.
  )

  <div class="turns">
    <data_table.Table table={@lines} label="Turns" empty="Nobody had worked the rope yet.">
      view cell(line, field) {
        turn = turns[line.number - 1]
        match field {
          "turn" => <span class.current={current == some(line.number)}>"Turn {line.number}"</span>
          "meant" => <Meaning meant={turn.meant}/>
          "sent" => <Marks pattern={turn.sent}/>
          "heard" => <Marks pattern={turn.heard} against={turn.sent}/>
          "taken" => <ActionName meaning={turn.taken}/>
          else => <span class.bumped={turn.move.bump is not none}>
            {narration.result(turn.move)}
          </span>
        }
      }
    </data_table.Table>
    if last_signal is some(signal) { <LastSignal signal={signal}/> }
    <p class="muted">
      <small>
        "A hollow " <span class="hue">"blue "</span> "tug is one that the waterfall flipped."
      </small>
    </p>
  </div>
}

view LastSignal(signal: ReportedSignal) {
  <section class="card stack last-signal" aria-label="The last signal">
    <h2>"The rope never moved on this signal"</h2>
    <dl>
      <div><dt>"Meant"</dt><dd><Meaning meant={signal.meant}/></dd></div>
      <div><dt>"Sent"</dt><dd><Marks pattern={signal.sent}/></dd></div>
      <div><dt>"Arrived"</dt><dd><Marks pattern={signal.heard} against={signal.sent}/></dd></div>
    </dl>
  </section>
}

view Meaning(meant: Action?) {
  if meant is some(meaning) { <ActionName meaning={meaning}/> } else { "Not in the code" }
}
