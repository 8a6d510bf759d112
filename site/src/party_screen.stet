// A party's own address shows its camp, or this person's end of the rope.
import ../../src/logbook
import ../../src/parties
import ../../src/underground
import ./camp_screen { CampScreen }
import ./crew_screen { CrewScreen }
import ./explorer_screen { ExplorerScreen }
import ./layout { Shell }

view PartyScreen(id: Text) at "/parties/{id}" in Shell {
  live party = await Server.parties.one(id)
  live sight = await Server.underground.look(id)
  live summaries = await Server.logbook.list(id)

  <title>{@party.name}</title>
  match @sight {
    :in_camp => <CampScreen party={@party} summaries={@summaries}/>
    :explorer(seen) => <ExplorerScreen key={seen.progress.turn.descent} party={@party} seen={seen}/>
    :crew(seen) => <CrewScreen party={@party} seen={seen}/>
  }
}
