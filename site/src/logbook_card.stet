// The party's past descents.
import fields
import extra/data_table
import widgets/relative_time { RelativeTime }
import ../../src/descent { Outcome }
import ../../src/logbook { Summary }

data Line {
  number: Int,
  leg: Int?,
  cave: Text,
  explorer: Text,
  outcome: Outcome,
  bumps: Int,
  ended: Moment,
}

Line is fields.Fields

fn line_for(summary: Summary) -> Line {
  Summary { number, leg, cave, explorer, outcome, bumps, ended, .. } = summary
  Line { number, leg: leg?.stage.number, cave: cave.title, explorer, outcome, bumps, ended }
}

pub view LogbookCard(party_id: Str, summaries: List<Summary>) {
  live columns = [
    data_table.column("number", "Descent"),
    data_table.column("cave", "Cave"),
    data_table.column("explorer", "Explorer"),
    data_table.column("outcome", "Result"),
    data_table.column("bumps", "Bumps"),
    data_table.column("ended", "When"),
  ]
  live lines = data_table.table(
    summaries.map(line_for),
    line => "{line.number}",
    @columns,
    default_sort: "-number",
  )
  live wins = summaries.count(summary => summary.outcome is :reached_bottom)
  live is_whole = summaries.any(summary => summary.number == 1)

  <section class="card stack logbook" aria-label="Logbook">
    <hgroup>
      <h2>"Logbook"</h2>
      <p>
        "You've reached the bottom in {@wins} of "
        if not @is_whole { "your latest " }
        "{summaries.size.with_noun("descent", "descents")}."
      </p>
    </hgroup>
    <data_table.Table table={@lines} label="Past descents">
      view cell(line, field) {
        match field {
          "number" => <a class="row-link" href="/parties/{party_id}/descents/{line.number}">
            "Descent {line.number}"
          </a>
          "cave" => {
            "{line.cave}"
            if line.leg is some(leg) { " " <span class="badge primary leg">"Leg {leg}"</span> }
          }
          "outcome" => <OutcomeBadge outcome={line.outcome}/>
          "ended" => <RelativeTime at={line.ended} is_past={true}/>
          else => "{@lines.cell_text(line, field)}"
        }
      }
    </data_table.Table>
    if @lines.page_count > 1 { <data_table.Footer table={@lines}/> }
  </section>
}

view OutcomeBadge(outcome: Outcome) {
  match outcome {
    :reached_bottom => <span class="badge success">"Reached the bottom"</span>
    :too_many_bumps => <span class="badge danger">"Three bumps"</span>
    :called_off => <span class="badge">"Called off"</span>
  }
}
