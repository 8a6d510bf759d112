// The people whom the scenes start from, and every step of the game that several scenes take.
import server/scenarios { Reply, TestClient }
import ../share/cave { Ledge, Spot }
import ../share/code { Action, Code, sturdy_code }
import ../share/flips { Waterfall }
import ../share/leg { Leg }
import ../share/tugs { written }
import ./account { joined }
import ./descent { TurnId }
import ./expeditions
import ./luck { rig_lot, rig_surge }
import ./parties
import ./planning
import ./rope
import ./roster
import ./sight { CrewSight, ExplorerSight }
import ./underground
import ./waterfall { Surge }

// These are three people, and not three roles. Any of them may explore, so a step that needs the
// explorer or the crew asks the server who that is.
pub data Friends { party_id: Text, ann: TestClient, bo: TestClient, cy: TestClient }

// Ann starts a party, and Bo and then Cy join it.
pub fn form_party(name: Str, ann: TestClient, bo: TestClient, cy: TestClient) -> Friends {
  friends = Friends { party_id: ann.send(Server.parties.start(name)), ann, bo, cy }
  for newcomer in [bo, cy] { friends.let_in(newcomer) }
  friends
}

// The three have new accounts, and their party is called Moles.
pub fn gather() -> Friends {
  form_party("Moles", joined("Ann"), joined("Bo"), joined("Cy"))
}

// They've also agreed on the sturdy code, and Cy is the explorer.
pub fn ready() -> Friends {
  friends = gather()
  friends.plan_for("Cy")
  friends
}

// They've also begun a descent of Dripstone Pot.
pub fn set_off() -> Friends {
  friends = ready()
  friends.begin()
  friends
}

// ---- In camp, where Ann does whatever takes a host

// The party as Ann sees it.
pub fn Friends.party(self) -> parties.ShownParty { @ann.send(Server.parties.one(@party_id)) }

pub fn Friends.address(self) -> Text { "/parties/{@party_id}" }

pub fn Friends.id_of(self, name: Str) -> Text {
  copy (@party().members.first_where(member => member.name == name) else panic("not a member")).id
}

pub fn Friends.let_in(self, newcomer: TestClient) {
  _ = newcomer.send(Server.roster.join(@party().invitation))
}

pub fn Friends.agree_on(self, code: Code) {
  for meaning in Action.all {
    for place, tug in code.pattern_for(meaning) {
      @ann.send(Server.planning.set_tug(@party_id, meaning, place, tug))
    }
  }
}

pub fn Friends.name_explorer(self, name: Str) {
  @ann.send(Server.planning.name_explorer(@party_id, @id_of(name)))
}

pub fn Friends.plan_for(self, explorer: Str) {
  @agree_on(sturdy_code())
  @name_explorer(explorer)
}

pub fn Friends.start_expedition(self, first: Waterfall) {
  rig_lot(:first, first)
  @ann.send(Server.expeditions.start(@party_id))
}

pub fn Friends.leg(self) -> Leg { @party().leg else panic("no expedition is under way") }

pub fn Friends.abandon(self) { @ann.send(Server.expeditions.abandon(@party_id, @leg())) }

pub fn Friends.begin(self) {
  shown = @party()
  @ann.send(Server.underground.begin(@party_id, shown.plan, leg: shown.leg))
}

// ---- On the rope

pub fn Friends.is_in_camp(self) -> Bool {
  @ann.send(Server.underground.look(@party_id)) is :in_camp
}

// Whichever of the three is exploring, and what they see.
fn Friends.find_explorer(self) -> (TestClient, ExplorerSight) {
  for friend in [@cy, @bo, @ann] {
    if friend.send(Server.underground.look(@party_id)) is :explorer(seen) { return (friend, seen) }
  }

  panic("none of the three is exploring")
}

pub fn Friends.explorer_sight(self) -> ExplorerSight { @find_explorer().1 }

// What Bo sees, or Cy if Bo is exploring.
pub fn Friends.crew_sight(self) -> CrewSight {
  for friend in [@bo, @cy] {
    if friend.send(Server.underground.look(@party_id)) is :crew(seen) { return seen }
  }

  panic("no descent is under way")
}

pub fn Friends.turn(self) -> TurnId { @crew_sight().progress.turn }

pub fn Friends.signal(self, meaning: Action) {
  (explorer, seen) = @find_explorer()
  explorer.send(Server.rope.send(@party_id, seen.progress.turn, sturdy_code().pattern_for(meaning)))
}

// The explorer sends a pattern such as "..-.", and it meets this surge from luck.tests.
pub fn Friends.send_through(self, marks: Str, surge: Surge) -> Reply {
  (explorer, seen) = @find_explorer()
  rig_surge(surge)
  reply = explorer.post_call(Server.rope.send(@party_id, seen.progress.turn, written(marks)))
  expect reply.status() == 200
  reply
}

pub fn Friends.take_action(self, choice: Action) {
  (explorer, seen) = @find_explorer()
  pick = Server.rope.pick(@party_id, seen.progress.turn, choice)
  for friend in [@ann, @bo, @cy] {
    if friend != explorer { friend.send(pick) }
  }
}

// The explorer signals an action, and the other two take it, whatever arrives.
pub fn Friends.play_turn(self, meaning: Action) {
  @signal(meaning)
  @take_action(meaning)
}

// What a careful explorer would ask for.
pub fn Friends.safe_action(self) -> Action {
  seen = @explorer_sight()
  careful_action(seen.ledges[seen.spot.depth], seen.spot)
}

pub fn careful_action(ledge: Ledge, spot: Spot) -> Action {
  if spot.is_new and ledge.hazard == some(:bats) { return :hold }
  gap = ledge.gaps.min_by(lane => (lane - spot.lane).abs()) else panic("a ledge has a gap")
  if gap < spot.lane { :left } else if gap > spot.lane { :right } else { :lower }
}

// The first ledge has no hazard, and no two gaps side by side.
fn Friends.bump_the_first_ledge(self, bumps: Int) {
  if bumps > 0 and @safe_action() is :lower { @play_turn(:left) }
  for _ in 0..bumps { @play_turn(:lower) }
}

// ---- Ending a descent

// Returns the actions that it took.
pub fn Friends.play_to_the_bottom(self) -> List<Action> {
  var taken = List<Action>()
  while not @is_in_camp() {
    meaning = @safe_action()
    @play_turn(meaning)
    taken.push(meaning)
  }

  taken
}

// The first ledge has no hazard, and the wall is two swings away.
pub fn Friends.lose_at_the_top(self) {
  for _ in 0..5 { @play_turn(:left) }
}

// Swings over the last gap until the lamp is out, so that going through it is the third bump.
fn Friends.lose_at_the_bottom(self) {
  @bump_the_first_ledge(1)
  last = @party().plan.cave.ledges - 1
  while @explorer_sight().spot.depth < last or @safe_action() is not :lower {
    @play_turn(@safe_action())
  }

  while @explorer_sight().progress.lamp_left > 0 {
    @play_turn(if @explorer_sight().spot.lane == 0 { :right } else { :left })
    @play_turn(@safe_action())
  }

  if @explorer_sight().progress.bumps < 2 { @play_turn(:hold) }
  @play_turn(:lower)
}

// It's Ann who calls it off.
pub fn Friends.call_off(self) {
  look = Server.underground.look(@party_id)
  number = match @ann.send(look) {
    :crew(seen) => seen.progress.turn.descent
    :explorer(seen) => seen.progress.turn.descent
    :in_camp => panic("no descent is under way")
  }

  @ann.send(Server.underground.call_off(@party_id, number))
}

pub type Ending = won(bumps: Int) | lost_at_the_bottom | called_off

// This friend explores the next descent, and it ends in this way.
pub fn Friends.play_descent(self, explorer: Str, ending: Ending) {
  @name_explorer(explorer)
  @begin()
  match ending {
    :won(bumps) => {
      @bump_the_first_ledge(bumps)
      _ = @play_to_the_bottom()
    }
    :lost_at_the_bottom => @lose_at_the_bottom()
    :called_off => @call_off()
  }
}
