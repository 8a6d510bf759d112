// The people whom the scenes start from.
import server/scenarios { TestClient }
import ../share/cave { Ledge, Spot }
import ../share/code { Action, Code, sturdy_code }
import ../share/flips { Waterfall }
import ../share/leg { Leg, Stage }
import ./account { joined }
import ./descent { TurnId }
import ./expeditions
import ./parties
import ./planning
import ./rope
import ./roster
import ./sight { CrewSight, ExplorerSight }
import ./underground
import ./waterfall

// Ann hosts a party called Moles, which Bo and then Cy have joined.
pub data Friends { party_id: Text, ann: TestClient, bo: TestClient, cy: TestClient }

pub fn gather() -> Friends {
  (ann, bo, cy) = (joined("Ann"), joined("Bo"), joined("Cy"))
  friends = Friends { party_id: ann.send(Server.parties.start("Moles")), ann, bo, cy }
  friends.let_in(friends.bo)
  friends.let_in(friends.cy)
  friends
}

// They've also agreed on the sturdy code, and Cy is the explorer.
pub fn ready() -> Friends {
  friends = gather()
  friends.plan_for("Cy")
  friends
}

// They've also begun a descent of Dripstone Pot.
pub fn set_off() -> Friends {
  friends = ready()
  friends.begin()
  friends
}

pub fn Friends.plan_for(self, explorer: Str) {
  @agree_on(sturdy_code())
  @ann.send(Server.planning.name_explorer(@party_id, @id_of(explorer)))
}

pub fn Friends.begin(self) {
  shown = @party()
  @ann.send(Server.underground.begin(@party_id, shown.plan, leg: shown.leg))
}

pub fn Friends.call_off(self) {
  look = Server.underground.look(@party_id)
  number = match @ann.send(look) {
    :crew(seen) => seen.progress.turn.descent
    :explorer(seen) => seen.progress.turn.descent
    :in_camp => panic("no descent is under way")
  }

  @ann.send(Server.underground.call_off(@party_id, number))
}

// The next lot that the server draws gives this waterfall.
pub fn rig_lot(stage: Stage, wanted: Waterfall) {
  for lot in 0..48 {
    if waterfall.draw(stage, lot) == wanted { return Random.below.answer_next(lot) }
  }

  panic("that waterfall doesn't fit")
}

pub fn Friends.start_expedition(self, first: Waterfall) {
  rig_lot(:first, first)
  @ann.send(Server.expeditions.start(@party_id))
}

pub fn Friends.leg(self) -> Leg { @party().leg else panic("no expedition is under way") }

pub fn Friends.abandon(self) { @ann.send(Server.expeditions.abandon(@party_id, @leg())) }

pub fn Friends.let_in(self, newcomer: TestClient) {
  _ = newcomer.send(Server.roster.join(@party().invitation))
}

// The party as Ann sees it.
pub fn Friends.party(self) -> parties.ShownParty { @ann.send(Server.parties.one(@party_id)) }

pub fn Friends.address(self) -> Text { "/parties/{@party_id}" }

pub fn Friends.id_of(self, name: Str) -> Text {
  copy (@party().members.first_where(member => member.name == name) else panic("not a member")).id
}

pub fn Friends.agree_on(self, code: Code) {
  for meaning in Action.all {
    for place, tug in code.pattern_for(meaning) {
      @ann.send(Server.planning.set_tug(@party_id, meaning, place, tug))
    }
  }
}

pub fn Friends.explorer_sight(self) -> ExplorerSight {
  :explorer(seen) = @cy.send(Server.underground.look(@party_id)) else panic("Cy isn't exploring")
  seen
}

pub fn Friends.crew_sight(self) -> CrewSight {
  :crew(seen) = @bo.send(Server.underground.look(@party_id)) else panic("Bo isn't in the crew")
  seen
}

pub fn Friends.turn(self) -> TurnId { @crew_sight().progress.turn }

pub fn Friends.is_in_camp(self) -> Bool {
  @ann.send(Server.underground.look(@party_id)) is :in_camp
}

pub fn Friends.signal(self, meaning: Action) {
  @cy.send(Server.rope.send(@party_id, @turn(), sturdy_code().pattern_for(meaning)))
}

// Cy signals an action, and Ann and Bo take it, whatever arrives.
pub fn Friends.play_turn(self, meaning: Action) {
  @signal(meaning)
  @take_action(meaning)
}

pub fn Friends.take_action(self, choice: Action) {
  pick = Server.rope.pick(@party_id, @turn(), choice)
  @ann.send(pick)
  @bo.send(pick)
}

// What a careful explorer would ask for.
pub fn Friends.safe_action(self) -> Action {
  seen = @explorer_sight()
  careful_action(seen.ledges[seen.spot.depth], seen.spot)
}

pub fn careful_action(ledge: Ledge, spot: Spot) -> Action {
  if spot.is_new and ledge.hazard == some(:bats) { return :hold }
  gap = ledge.gaps.min_by(lane => (lane - spot.lane).abs()) else panic("a ledge has a gap")
  if gap < spot.lane { :left } else if gap > spot.lane { :right } else { :lower }
}

// Returns the actions that it took.
pub fn Friends.play_to_the_bottom(self) -> List<Action> {
  var taken = List<Action>()
  while not @is_in_camp() {
    meaning = @safe_action()
    @play_turn(meaning)
    taken.push(meaning)
  }

  taken
}
