// The people whom the scenes start from.
import server/scenarios { TestClient }
import ../share/code { Action, Code, sturdy_code }
import ./account { joined }
import ./parties
import ./planning
import ./roster
import ./sight { CrewSight, ExplorerSight }
import ./underground

// Ann hosts a party called Moles, which Bo and then Cy have joined.
pub data Friends { party_id: Text, ann: TestClient, bo: TestClient, cy: TestClient }

pub fn gather() -> Friends {
  (ann, bo, cy) = (joined("Ann"), joined("Bo"), joined("Cy"))
  friends = Friends { party_id: ann.send(Server.parties.start("Moles")), ann, bo, cy }
  friends.let_in(friends.bo)
  friends.let_in(friends.cy)
  friends
}

// They've also agreed on the sturdy code, and Cy is the explorer.
pub fn ready() -> Friends {
  friends = gather()
  friends.agree_on(sturdy_code())
  friends.ann.send(Server.planning.name_explorer(friends.party_id, friends.id_of("Cy")))
  friends
}

// They've also begun a descent of Dripstone Pot.
pub fn set_off() -> Friends {
  friends = ready()
  friends.begin()
  friends
}

pub fn Friends.begin(self) {
  @ann.send(Server.underground.begin(@party_id, @party().plan))
}

pub fn Friends.let_in(self, newcomer: TestClient) {
  _ = newcomer.send(Server.roster.join(@party().invitation))
}

// The party as Ann sees it.
pub fn Friends.party(self) -> parties.ShownParty { @ann.send(Server.parties.one(@party_id)) }

pub fn Friends.address(self) -> Text { "/parties/{@party_id}" }

pub fn Friends.id_of(self, name: Str) -> Text {
  copy (@party().members.first_where(member => member.name == name) else panic("not a member")).id
}

pub fn Friends.agree_on(self, code: Code) {
  for meaning in Action.all {
    for place, tug in code.pattern_for(meaning) {
      @ann.send(Server.planning.set_tug(@party_id, meaning, place, tug))
    }
  }
}

pub fn Friends.explorer_sight(self) -> ExplorerSight {
  :explorer(seen) = @cy.send(Server.underground.look(@party_id)) else panic("Cy isn't exploring")
  seen
}

pub fn Friends.crew_sight(self) -> CrewSight {
  :crew(seen) = @bo.send(Server.underground.look(@party_id)) else panic("Bo isn't in the crew")
  seen
}
