// A party's own address shows its camp, or this person's end of the rope.
import router
import ../../src/logbook
import ../../src/parties
import ../../src/sight { Sight }
import ../../src/underground
import ./camp_screen { CampScreen }
import ./crew_screen { CrewScreen }
import ./explorer_screen { ExplorerScreen }
import ./hidden_tab { RefreshWhileHidden }
import ./layout { Shell }
import ./party_title { PartyTitle }

view PartyScreen(id: Text) at "/parties/{id}" in Shell {
  live party = await Server.parties.one(id)
  live sight = await Server.underground.look(id)
  live summaries = await Server.logbook.list(id)
  live under_way = descent_number(@sight)
  var followed: Int? = none

  // Whoever is watching a descent when it ends is taken to its report.
  task follow {
    restart on @under_way

    if @under_way is not none {
      @followed = @under_way
    } else if @followed is some(number) {
      router.push("/parties/{id}/descents/{number}")
    }
  }

  <RefreshWhileHidden/>
  <PartyTitle usual={@party.name} sight={@sight}/>
  match @sight {
    :in_camp if @followed is some(number) => <main class="flow">
      <a href="/parties/{id}/descents/{number}">"See how it went"</a>
    </main>
    :in_camp => <CampScreen party={@party} summaries={@summaries}/>
    :explorer(seen) => <ExplorerScreen key={seen.progress.turn.descent} party={@party} seen={seen}/>
    :crew(seen) => <CrewScreen party={@party} seen={seen}/>
  }
}

fn descent_number(sight: Sight) -> Int? {
  match sight {
    :in_camp => none
    :explorer(seen) => seen.progress.turn.descent
    :crew(seen) => seen.progress.turn.descent
  }
}
