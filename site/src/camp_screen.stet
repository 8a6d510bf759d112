// Where a party gets ready for its next descent.
import ../../src/logbook { Summary }
import ../../src/parties { ShownParty }
import ./code_board { CodeBoard }
import ./expedition_card { ExpeditionCard }
import ./forecast_card { ForecastCard }
import ./logbook_card { LogbookCard }
import ./roster_card { RosterCard }
import ./talk_card { TalkCard }

pub view CampScreen(party: ShownParty, summaries: List<Summary>) {
  <main class="flow">
    <header><hgroup><p class="eyebrow">"In camp"</p><h1>{party.name}</h1></hgroup></header>
    <div class="main-and-side">
      <div class="stack">
        <CodeBoard party_id={party.id} saved={party.plan.code}/>
        <ForecastCard code={party.plan.code}/>
        <ExpeditionCard party={party}/>
        if not summaries.is_empty() { <LogbookCard party_id={party.id} summaries={summaries}/> }
      </div>
      <div class="stack">
        <RosterCard party={party}/>
        <TalkCard
          party_id={party.id}
          title="Campfire"
          hint="Talk over your code, and what to do when a signal makes no sense."
        />
      </div>
    </div>
  </main>
}
