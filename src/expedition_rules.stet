// How an expedition may change. `State.rules` asks each of these after every change. They spell out
// what the mutations have helpers for, so that one slip can't change both.
import server/private_rows { Reader }
import ../share/flips { Waterfall }
import ../share/leg { Leg, Stage }
import ./descent { Descent }
import ./expedition { Expedition }
import ./state { State }

pub fn only_host_starts_or_abandons(before: State, after: State, user_id: Str) -> Bool {
  after.expeditions.all_changes(before.expeditions, (id, _, new_row) => {
    if is_ending(before, after, id) { return true }
    party = before.parties.get(id) else return false
    if new_row is none { return not after.parties.has(id) }
    party.host_id == user_id and not before.underway.has(id) and not after.underway.has(id)
  })
}

// `legs_are_scored` says what such a change does to the expedition.
fn is_ending(before: State, after: State, party_id: Str) -> Bool {
  before.underway.has(party_id) and not after.underway.has(party_id)
}

// So a waterfall is never redrawn.
pub fn only_started_or_abandoned(before: State, after: State) -> Bool {
  after.expeditions.all_changes(before.expeditions, (id, old_row, new_row) => {
    if is_ending(before, after, id) { return true }
    next = new_row else return true
    if old_row is some(was) and is_under_way(was) {
      return next == Expedition { ..was, waterfall: none }
    }

    next.number == (old_row?.number else 0) + 1
      and next.played.is_empty()
      and has_fitting_waterfall(next)
      and next.earlier_best == if old_row is some(last) { best_after(last) } else { none }
  })
}

fn is_under_way(expedition: Expedition) -> Bool {
  expedition.waterfall is not none and expedition.played.size < 3
}

pub fn best_after(expedition: Expedition) -> Int? {
  if expedition.played.size < 3 { return expedition.earlier_best }
  total = expedition.played.sum(leg => leg.stars)
  if expedition.earlier_best is some(earlier) and earlier > total { earlier } else { total }
}

fn has_fitting_waterfall(expedition: Expedition) -> Bool {
  match expedition.played.size {
    0 => fits(expedition.waterfall, wild: 1, steady: 1)
    1 => fits(expedition.waterfall, wild: 2, steady: 0)
    2 => fits(expedition.waterfall, wild: 3, steady: 0)
    else => expedition.waterfall is none
  }
}

fn fits(drawn: Waterfall?, wild: Int = 0, steady: Int = 0) -> Bool {
  drawn is some(waterfall)
    and waterfall.count(it => it is :wild) == wild
    and waterfall.count(it => it is :steady) == steady
}

pub fn cave_is_not_chosen(before: State, after: State) -> Bool {
  after.parties.all_changes(before.parties, (id, old_party, new_party) => {
    (some(was), some(party)) = (old_party, new_party) else return true
    expedition = before.expeditions.get(id) else return true
    party.plan.cave == was.plan.cave or not is_under_way(expedition)
  })
}

pub fn descents_are_legs(before: State, after: State, read_as: fn(Str) -> Reader) -> Bool {
  after.underway.all_changes(before.underway, (id, old_row, new_row) => {
    (none, some(row)) = (old_row, new_row) else return true
    row.read(read_as(row.owner)) is some(descent) and descent.leg == next_leg(before, id)
  })
}

pub fn next_leg(db: State, party_id: Str) -> Leg? {
  expedition = try db.expeditions.get(party_id)
  stage: Stage = match expedition.played.size {
    0 => :first
    1 => :second
    2 => :third
    else => return none
  }

  Leg { expedition: expedition.number, stage, waterfall: try expedition.waterfall }
}

pub fn explorers_take_turns(before: State, after: State) -> Bool {
  after.underway.all_changes(before.underway, (id, old_row, new_row) => {
    (none, some(row)) = (old_row, new_row) else return true
    expedition = before.expeditions.get(id) else return true
    not is_under_way(expedition) or expedition.played.last()?.explorer_id != some(row.owner)
  })
}

// `entries_are_true` and `never_rewritten` tie the logbook's entry to the descent that was played.
pub fn legs_are_scored(before: State, after: State, read_as: fn(Str) -> Reader) -> Bool {
  after.underway.all_changes(before.underway, (id, old_row, new_row) => {
    (some(row), none) = (old_row, new_row) else return true
    descent = row.read(read_as(row.owner)) else return false
    (old_expedition, new_expedition) = (before.expeditions.get(id), after.expeditions.get(id))
    if descent.leg is none { return new_expedition == old_expedition }
    (some(was), some(next)) = (old_expedition, new_expedition) else return false
    entry = after.logbook.get((id, descent.number)) else return false
    played = next.played.last() else return false
    (next.number, next.earlier_best) == (was.number, was.earlier_best)
      and next.played[..next.played.size - 1] == was.played
      and (played.descent, played.explorer_id) == (descent.number, row.owner)
      and played.stars == stars_for(entry.descent)
      and has_fitting_waterfall(next)
  })
}

fn stars_for(descent: Descent) -> Int {
  bumps = descent.turns.count(turn => turn.move.bump is not none)
  is_at_bottom = descent.turns.last() is some(last) and last.move.to.depth >= descent.cave.ledges
  if is_at_bottom and bumps < 3 { 3 - bumps } else { 0 }
}

pub fn best_never_falls(before: State, after: State) -> Bool {
  after.expeditions.all_changes(before.expeditions, (_, old_row, new_row) => {
    (some(was), some(next)) = (old_row, new_row) else return true
    earlier = best_after(was) else return true
    best_after(next) is some(best) and best >= earlier
  })
}
