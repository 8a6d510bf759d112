// A party's own screen.
import ../../src/parties
import ./code_board { CodeBoard }
import ./expedition_card { ExpeditionCard }
import ./forecast_card { ForecastCard }
import ./layout { Shell }
import ./roster_card { RosterCard }

view PartyScreen(id: Text) at "/parties/{id}" in Shell {
  live party = await Server.parties.one(id)

  <title>{@party.name}</title>
  <main class="flow">
    <header><h1>{@party.name}</h1></header>
    <div class="main-and-side">
      <div class="stack">
        <CodeBoard party_id={id} saved={@party.plan.code}/><ForecastCard code={@party.plan.code}/>
        <ExpeditionCard party={@party}/>
      </div>
      <div class="stack"><RosterCard party={@party}/></div>
    </div>
  </main>
}
