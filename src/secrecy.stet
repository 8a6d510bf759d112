// The proofs that a descent keeps its secrets: no call's reply or refusal depends on anything that
// the caller may not know. Add one for each new query or mutation. The server never runs this.
import server/backend { Now, Tx, User }
import server/private_rows { Private }
import ../share/cave { Cave }
import ../share/code { Action }
import ../share/leg { Leg }
import ../share/tugs { Place, Tug }
import ./account
import ./descent { Descent, Turn, TurnId }
import ./expeditions
import ./logbook
import ./parties
import ./planning
import ./rope
import ./roster
import ./sight
import ./state { State, UserName, Words }
import ./talk
import ./underground

// Any saved data at all, in which a party is on one descent or the other. The two are alike in all
// that the user may know.
pub type Worlds {
  user: User,
  db: State,
  tx: Tx,
  party_id: Text,
  explorer_id: Text,
  one: Descent,
  other: Descent,
}
  claim if @user.id == @explorer_id {
    look_the_same(@one, @other)
  } else {
    feel_the_same(@one, @other)
  }

// All that the crew may know. The shaft, the sent patterns, the explorer's place across the shaft,
// what they hit and the next leg's lot may all differ.
spec fn feel_the_same(one: Descent, other: Descent) -> Bool {
  (one.number, one.cave, one.leg) == (other.number, other.cave, other.leg)
    and one.pull?.signal.heard == other.pull?.signal.heard
    and one.pull?.arrived == other.pull?.arrived
    and one.pull?.picks == other.pull?.picks
    and one.pull?.picks_dropped == other.pull?.picks_dropped
    and one.turns.size == other.turns.size
    and every i in 0..one.turns.size { felt_the_same(one.turns[i], other.turns[i]) }
}

spec fn felt_the_same(one: Turn, other: Turn) -> Bool {
  one.signal.heard == other.signal.heard
    and one.taken == other.taken
    and one.move.to.depth == other.move.to.depth
    and (one.move.bump is none) == (other.move.bump is none)
}

// All that the explorer may know. What arrived, the crew's picks, the ledges that are more than
// three ahead and the next leg's lot may all differ.
spec fn look_the_same(one: Descent, other: Descent) -> Bool {
  depth = one.turns.last()?.move.to.depth else 0
  (one.number, one.cave, one.leg) == (other.number, other.cave, other.leg)
    and 0 <= depth <= one.shaft.size
    and one.shaft.size == other.shaft.size
    and (every i in 0..min(depth + 3, one.shaft.size) { one.shaft[i] == other.shaft[i] })
    and one.pull?.signal.sent == other.pull?.signal.sent
    and one.turns.size == other.turns.size
    and every i in 0..one.turns.size { looked_the_same(one.turns[i], other.turns[i]) }
}

spec fn looked_the_same(one: Turn, other: Turn) -> Bool {
  one.signal.sent == other.signal.sent and one.taken == other.taken and one.move == other.move
}

fn Worlds.db_with(self, descent: Descent) -> State {
  var db = copy @db
  db.underway.put(@party_id, Private(@explorer_id, descent))
  db
}

fn Worlds.same_answer<T, E>(self, query: fn(User, State) -> T fails E) -> ProofOnly<Bool> {
  (first_db, second_db) = (@db_with(@one), @db_with(@other))
  first = reply(() => query(@user, first_db))
  second = reply(() => query(@user, second_db))
  proof_only(identical(first, second))
}

fn Worlds.same_reply<T, E>(
  self,
  mutation: fn(User, edit State, edit Tx) -> T fails E,
) -> ProofOnly<Bool> {
  var first_db = @db_with(@one), first_tx = copy @tx
  var second_db = @db_with(@other), second_tx = copy @tx

  // allow(lost-edit): only the reply is compared.
  first = reply(() => mutation(@user, edit first_db, edit first_tx))

  // allow(lost-edit): only the reply is compared.
  second = reply(() => mutation(@user, edit second_db, edit second_tx))
  proof_only(identical(first, second))
}

// A refusal could give a secret away too.
pub type Reply<T, E> = shown(T) | refused(E)

pub fn reply<T, E>(call: fn() -> T fails E) -> Reply<T, E> {
  :shown(call() catch failure { return :refused(failure) })
}

pub fn look_tells_nothing(worlds: Worlds, now: Now, id: Text) -> ProofOnly<Bool> {
  claim result

  proof if worlds.user.id == worlds.explorer_id {
    same_explorer_sight(worlds.one, worlds.other)
  } else {
    same_crew_sight(worlds.one, worlds.other, worlds.user.id, now)
  }

  worlds.same_answer((user, db) => underground.look(user, db, now, id))
}

pub fn my_name_tells_nothing(worlds: Worlds) -> ProofOnly<Bool> {
  claim result

  worlds.same_answer((user, db) => account.my_name(user, db))
}

pub fn my_parties_tells_nothing(worlds: Worlds) -> ProofOnly<Bool> {
  claim result

  worlds.same_answer((user, db) => parties.mine(user, db))
}

pub fn party_tells_nothing(worlds: Worlds, id: Text) -> ProofOnly<Bool> {
  claim result

  worlds.same_answer((user, db) => parties.one(user, db, id))
}

pub fn preview_tells_nothing(worlds: Worlds, code: Text) -> ProofOnly<Bool> {
  claim result

  worlds.same_answer((user, db) => roster.preview(user, db, code))
}

pub fn talk_tells_nothing(worlds: Worlds, id: Text) -> ProofOnly<Bool> {
  claim result

  worlds.same_answer((user, db) => talk.list(user, db, id))
}

pub fn logbook_tells_nothing(worlds: Worlds, id: Text) -> ProofOnly<Bool> {
  claim result

  worlds.same_answer((user, db) => logbook.list(user, db, id))
}

pub fn report_tells_nothing(worlds: Worlds, id: Text, number: Int) -> ProofOnly<Bool> {
  claim result

  worlds.same_answer((user, db) => logbook.report(user, db, id, number))
}

// A mutation that draws random numbers first is given any that it might have drawn.
pub fn send_tells_nothing(worlds: Worlds, change: rope.Sending) -> ProofOnly<Bool> {
  claim result

  worlds.same_reply((user, db, tx) => change.save(user, edit db, edit tx))
}

pub fn pick_tells_nothing(
  worlds: Worlds,
  id: Text,
  turn: TurnId,
  choice: Action,
) -> ProofOnly<Bool> {
  claim result

  worlds.same_reply((user, db, tx) => rope.pick(user, edit db, edit tx, id, turn, choice))
}

pub fn haul_tells_nothing(
  worlds: Worlds,
  id: Text,
  turn: TurnId,
  choice: Action,
) -> ProofOnly<Bool> {
  claim result

  worlds.same_reply((user, db, tx) => rope.haul(user, edit db, edit tx, id, turn, choice))
}

pub fn call_off_tells_nothing(worlds: Worlds, id: Text, number: Int) -> ProofOnly<Bool> {
  claim result

  worlds.same_reply((user, db, tx) => underground.call_off(user, edit db, edit tx, id, number))
}

pub fn begin_tells_nothing(worlds: Worlds, change: underground.Beginning) -> ProofOnly<Bool> {
  claim result

  worlds.same_reply((user, db, tx) => change.save(user, edit db, edit tx))
}

pub fn start_tells_nothing(worlds: Worlds, change: parties.NewParty) -> ProofOnly<Bool> {
  claim result

  worlds.same_reply((user, db, tx) => change.save(user, edit db, edit tx))
}

pub fn join_tells_nothing(worlds: Worlds, code: Text) -> ProofOnly<Bool> {
  claim result

  worlds.same_reply((user, db, _) => roster.join(user, edit db, code))
}

pub fn leave_tells_nothing(worlds: Worlds, id: Text, is_last: Bool) -> ProofOnly<Bool> {
  claim result

  worlds.same_reply((user, db, tx) => roster.leave(user, edit db, edit tx, id, is_last: is_last))
}

pub fn remove_tells_nothing(worlds: Worlds, change: roster.Removal) -> ProofOnly<Bool> {
  claim result

  worlds.same_reply((user, db, tx) => change.save(user, edit db, edit tx))
}

pub fn renew_invitation_tells_nothing(worlds: Worlds, change: roster.Renewal) -> ProofOnly<Bool> {
  claim result

  worlds.same_reply((user, db, tx) => change.save(user, edit db, edit tx))
}

pub fn set_tug_tells_nothing(
  worlds: Worlds,
  id: Text,
  meaning: Action,
  place: Place,
  tug: Tug,
) -> ProofOnly<Bool> {
  claim result

  worlds.same_reply((user, db, _) => planning.set_tug(user, edit db, id, meaning, place, tug))
}

pub fn name_explorer_tells_nothing(worlds: Worlds, id: Text, member_id: Text) -> ProofOnly<Bool> {
  claim result

  worlds.same_reply((user, db, _) => planning.name_explorer(user, edit db, id, member_id))
}

pub fn choose_cave_tells_nothing(worlds: Worlds, id: Text, chosen: Cave) -> ProofOnly<Bool> {
  claim result

  worlds.same_reply((user, db, _) => planning.choose_cave(user, edit db, id, chosen))
}

pub fn start_expedition_tells_nothing(
  worlds: Worlds,
  change: expeditions.Start,
) -> ProofOnly<Bool> {
  claim result

  worlds.same_reply((user, db, tx) => change.save(user, edit db, edit tx))
}

pub fn abandon_tells_nothing(worlds: Worlds, id: Text, shown: Leg) -> ProofOnly<Bool> {
  claim result

  worlds.same_reply((user, db, _) => expeditions.abandon(user, edit db, id, shown))
}

pub fn change_name_tells_nothing(worlds: Worlds, name: UserName) -> ProofOnly<Bool> {
  claim result

  worlds.same_reply((user, db, _) => account.change_name(user, edit db, name))
}

pub fn say_tells_nothing(worlds: Worlds, id: Text, words: Words) -> ProofOnly<Bool> {
  claim result

  worlds.same_reply((user, db, tx) => talk.say(user, edit db, edit tx, id, words))
}

proof fn same_crew_sight(one: Descent, other: Descent, member_id: Str, now: Moment) {
  require feel_the_same(one, other)
  claim identical(sight.for_crew(one, member_id, now), sight.for_crew(other, member_id, now))

  prove one.bumps() == other.bumps()
}

proof fn same_explorer_sight(one: Descent, other: Descent) {
  require look_the_same(one, other)
  claim identical(sight.for_explorer(one), sight.for_explorer(other))

  prove one.bumps() == other.bumps()
}
