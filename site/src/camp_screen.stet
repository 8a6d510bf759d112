// Where a party gets ready for its next descent.
import ../../src/logbook { Summary }
import ../../src/parties { ShownParty }
import ./code_board { CodeBoard }
import ./descent_card { DescentCard }
import ./expedition_card { ExpeditionCard }
import ./forecast_card { ForecastCard }
import ./logbook_card { LogbookCard }
import ./roster_card { RosterCard }
import ./surface_picture { CampPicture }
import ./talk_card { TalkCard }

pub view CampScreen(party: ShownParty, summaries: List<Summary>) {
  <main class="flow">
    <div class="banner">
      <CampPicture party_size={party.members.size}/>
      <hgroup><p class="eyebrow">"In camp"</p><h1>{party.name}</h1></hgroup>
    </div>
    <div class="main-and-side">
      <div class="stack">
        <ExpeditionCard party={party}/>
        <CodeBoard party_id={party.id} saved={party.plan.code} leg={party.leg}/>
        <ForecastCard code={party.plan.code} leg={party.leg}/>
        <DescentCard party={party}/>
        if not summaries.is_empty() {
          <div class="narrow-last"><LogbookCard party_id={party.id} summaries={summaries}/></div>
        }
      </div>
      <div class="stack">
        <div class.narrow-first={party.members.size == 1}><RosterCard party={party}/></div>
        <TalkCard
          party_id={party.id}
          title="Campfire"
          hint="Talk over your code, and what to do when a signal makes no sense."
        />
      </div>
    </div>
  </main>
}
