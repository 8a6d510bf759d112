// How an expedition may change. `State.rules` asks each of these after every change. They spell out
// what the mutations have helpers for, so that one slip can't change both.
import server/private_rows { Reader }
import ../share/flips { Waterfall }
import ../share/leg { Leg }
import ./expedition { Expedition }
import ./state { State }

pub fn only_host_starts_or_abandons(before: State, after: State, user_id: Str) -> Bool {
  after.expeditions.all_changes(before.expeditions, (id, _, new_row) => {
    party = before.parties.get(id) else return false
    if new_row is none { return not after.parties.has(id) }
    party.host_id == user_id and not before.underway.has(id) and not after.underway.has(id)
  })
}

// So a waterfall is never redrawn.
pub fn only_started_or_abandoned(before: State, after: State) -> Bool {
  after.expeditions.all_changes(before.expeditions, (_, old_row, new_row) => {
    next = new_row else return true
    if old_row is some(was) and is_under_way(was) {
      return next == Expedition { ..was, waterfall: none }
    }

    next.number == (old_row?.number else 0) + 1 and fits(next.waterfall, wild: 1, steady: 1)
  })
}

fn is_under_way(expedition: Expedition) -> Bool { expedition.waterfall is not none }

fn fits(drawn: Waterfall?, wild: Int = 0, steady: Int = 0) -> Bool {
  drawn is some(waterfall)
    and waterfall.count(it => it is :wild) == wild
    and waterfall.count(it => it is :steady) == steady
}

pub fn cave_is_not_chosen(before: State, after: State) -> Bool {
  after.parties.all_changes(before.parties, (id, old_party, new_party) => {
    (some(was), some(party)) = (old_party, new_party) else return true
    expedition = before.expeditions.get(id) else return true
    party.plan.cave == was.plan.cave or not is_under_way(expedition)
  })
}

pub fn descents_are_legs(before: State, after: State, read_as: fn(Str) -> Reader) -> Bool {
  after.underway.all_changes(before.underway, (id, old_row, new_row) => {
    (none, some(row)) = (old_row, new_row) else return true
    row.read(read_as(row.owner)) is some(descent) and descent.leg == next_leg(before, id)
  })
}

fn next_leg(db: State, party_id: Str) -> Leg? {
  expedition = try db.expeditions.get(party_id)
  Leg { expedition: expedition.number, stage: :first, waterfall: try expedition.waterfall }
}
