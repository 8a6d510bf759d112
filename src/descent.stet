// One descent, from the first tug to the last. Who may make each move is up to access.stet.
import calls
import ../share/cave { bump_limit, Cave, Ledge, Move, Spot }
import ../share/code { Action }
import ../share/leg { Leg, Stars, stars_per_leg, waterfall_of }
import ../share/tugs { Pattern }
import ./descent_rules
import ./picks { Pick }
import ./waterfall { Lot, Signal, Surge }

// How long a crew has to agree, before one of them may haul without a majority.
pub const patience = 20s

// A signal that the crew hasn't acted on yet. `picks_dropped` is when someone last left while it
// was waiting.
pub data Pull {
  signal: Signal,
  arrived: Moment,
  picks: List<Pick> = [],
  picks_dropped: Moment? = none,
}

fn Pull.has_waited_enough(self, now: Moment) -> Bool {
  wait_began = max(@arrived, @picks_dropped else @arrived)
  now - wait_began >= patience
}

pub data Turn { signal: Signal, taken: Action, move: Move }

// `number` counts the party's descents from 1. It's the explorer's move while `pull` is none.
pub data Descent {
  number: Int,
  cave: Cave,
  shaft: List<Ledge>,
  turns: List<Turn> = [],
  pull: Pull? = none,
  called_off_by: Text? = none,
  leg: Leg? = none,

  // The next leg comes up in the change that ends this one, and a change can't draw random numbers.
  // So its luck is kept here, where it's as secret as the shaft.
  next_lot: Lot = 0,
}

// A move names its turn, so that one that's late can't count for another.
pub data TurnId { descent: Int, number: Int }

pub fn Descent.turn_id(self) -> TurnId { TurnId { descent: @number, number: @turns.size + 1 } }

pub type Outcome = reached_bottom | too_many_bumps | called_off

pub fn Descent.spot(self) -> Spot { @turns.last()?.move.to else Spot {} }

pub fn Descent.bumps(self) -> Int { @turns.count(turn => turn.move.bump is not none) }

// Every signal that has been sent, in order, whether or not the crew has acted on it.
pub fn Descent.signals(self) -> List<Signal> {
  var signals = @turns.map(turn => turn.signal)
  if @pull is some(waiting) { signals.push(waiting.signal) }
  signals
}

pub fn Descent.lamp_left(self) -> Int { max(0, @cave.lamp - @turns.size) }

// Returns none while the descent goes on.
pub fn Descent.outcome(self) -> Outcome? {
  spec bumps = @turns.count(turn => turn.move.bump is not none)
  spec is_at_bottom = @turns.last() is some(last) and last.move.to.depth >= @cave.ledges
  claim (result == some(:reached_bottom)) == (is_at_bottom and bumps < 3)
  claim (result == some(:too_many_bumps)) == (bumps >= 3)
  claim (result is none) == (not is_at_bottom and bumps < 3 and @called_off_by is none)

  if @bumps() >= bump_limit { return :too_many_bumps }
  if @spot().depth >= @cave.ledges { return :reached_bottom }
  if @called_off_by is none { none } else { :called_off }
}

// What this earns as a leg.
pub fn Descent.stars(self) -> Stars {
  if @outcome() == some(:reached_bottom) { stars_per_leg - @bumps() } else { 0 }
}

pub fn Descent.check_turn(self, shown: TurnId) {
  if shown != @turn_id() {
    fail calls.invalid("The rope has already moved, so that was too late.")
  }
}

pub fn Descent.send(edit self, pattern: Pattern, surge: Surge, now: Moment) {
  if @pull is not none {
    fail calls.invalid("You've already sent this turn's pattern.")
  }

  @pull = Pull { signal: waterfall.carry(pattern, @cave, waterfall_of(@leg), surge), arrived: now }
}

// The rope moves as soon as more than half of the crew agree.
pub fn Descent.pick(edit self, pick: Pick, crew_size: Int) {
  // Each signal leads to at most one action, and costs at most one bump.
  claim @turns.size <= old @turns.size + 1 and @bumps() <= old @bumps() + 1
  claim if @turns.size > old @turns.size { old @pull is not none and @pull is none }

  // A pick is refused only if nothing has arrived, and the rope moves as soon as it has a majority.
  claim succeeds == (old @pull is not none)
  claim if old @pull is some(waiting) {
    agreeing = descent_rules.hands_with(waiting.picks, pick.member_id, pick.choice)
    (@turns.size > old @turns.size) == (agreeing * 2 > crew_size)
  }

  // It's that pick that is then taken, or else that waits for the others.
  claim if succeeds {
    if @pull is some(waiting) {
      waiting.picks.has(pick)
    } else {
      @turns.last()?.taken == some(pick.choice)
    }
  }

  var pull = @waiting_pull()
  pull.picks = picks.with_pick(pull.picks, pick)
  if picks.has_majority(pull.picks, pick.choice, crew_size) {
    @act(pull.signal, pick.choice)
  } else {
    @pull = pull
  }
}

// The action that this person could take now without a majority, if any.
pub fn Descent.haulable(self, member_id: Str, now: Moment) -> Action? {
  // No screen offers a haul until the crew has had its time.
  claim if result is not none {
    @pull is some(waiting)
      and now - waiting.arrived >= 20s
      and now - (waiting.picks_dropped else waiting.arrived) >= 20s
  }

  pull = try @pull
  if not pull.has_waited_enough(now) { return none }
  picks.leading_pick(pull.picks, member_id)
}

pub fn Descent.haul(edit self, pick: Pick, now: Moment) {
  pull = @waiting_pull()
  if not pull.has_waited_enough(now) {
    fail calls.invalid("Give the crew a little longer to agree.")
  }

  if @haulable(pick.member_id, now) != some(pick.choice) {
    fail calls.invalid("You can only haul on your own pick, and not if another has more hands.")
  }

  @act(pull.signal, pick.choice)
}

pub fn Descent.call_off(edit self, number: Int, member_id: Str) {
  if number != @number {
    fail calls.invalid("That descent is over, and another has begun.")
  }

  @called_off_by = Text(member_id)
}

// When someone leaves, a majority is no longer what it was, and the rest need time to pick again.
pub fn Descent.forget_picks(edit self, now: Moment) {
  if edit @pull is some(pull) {
    pull.picks.clear()
    pull.picks_dropped = now
  }
}

fn Descent.waiting_pull(self) -> Pull {
  @pull else fail calls.invalid("Nothing has come up the rope yet.")
}

fn Descent.act(edit self, signal: Signal, taken: Action) {
  spot = @spot()
  move = cave.move(@shaft[spot.depth], spot, taken, is_lit: @lamp_left() > 0)
  @turns.push(Turn { signal, taken, move })
  @pull = none
}
