// A party's own screen.
import ../../src/parties
import ./layout { Shell }
import ./roster_card { RosterCard }

view PartyScreen(id: Text) at "/parties/{id}" in Shell {
  live party = await Server.parties.one(id)

  <title>{@party.name}</title>
  <main class="flow">
    <header><h1>{@party.name}</h1></header>
    <RosterCard party={@party}/>
  </main>
}
