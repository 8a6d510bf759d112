// How a party, its talk and people's names may change. `State.rules` asks each of these after every
// change. They spell out what the mutations have helpers for, so that one slip can't change both.
import ./party { Party }
import ./state { State }

pub fn only_own_name(before: State, after: State, user_id: Str) -> Bool {
  after.names.all_changes(before.names, (id, _, _) => id == user_id)
}

pub fn only_members_change(before: State, after: State, user_id: Str) -> Bool {
  after.parties.all_changes(before.parties, (_, old_party, new_party) => {
    was = old_party else return true
    was.has(user_id) or new_party == Party { ..was, member_ids: was.member_ids + [Text(user_id)] }
  })
}

pub fn people_join_by_choice(before: State, after: State, user_id: Str) -> Bool {
  after.parties.all_changes(before.parties, (_, old_party, new_party) => {
    party = new_party else return true
    party.member_ids.all(id => id == user_id or (old_party is some(was) and was.has(id)))
  })
}

// A majority is counted from the members, so someone who was listed twice would skew it.
pub fn rosters_are_sound(before: State, after: State) -> Bool {
  after.parties.all_changes(before.parties, (_, old_party, new_party) => {
    party = new_party else return true
    has_sound_roster(party) or (old_party is some(was) and not has_sound_roster(was))
  })
}

fn has_sound_roster(party: Party) -> Bool {
  ids = party.member_ids
  ids.has(party.host_id) and ids.size <= 8 and ids.all(id => ids.count(other => other == id) == 1)
}

pub fn only_host_removes(before: State, after: State, user_id: Str) -> Bool {
  after.parties.all_changes(before.parties, (_, old_party, new_party) => {
    was = old_party else return true
    was.host_id == user_id
      or was.member_ids.all(id => id == user_id or (new_party is some(party) and party.has(id)))
  })
}

pub fn only_host_renews(before: State, after: State, user_id: Str) -> Bool {
  after.parties.all_changes(before.parties, (_, old_party, new_party) => {
    (some(was), some(party)) = (old_party, new_party) else return true
    was.host_id == user_id or party.invitation == was.invitation
  })
}

pub fn host_stays(before: State, after: State, user_id: Str) -> Bool {
  after.parties.all_changes(before.parties, (_, old_party, new_party) => {
    (some(was), some(party)) = (old_party, new_party) else return true
    was.host_id == user_id or party.host_id == was.host_id
  })
}

// An explorer who leaves does take their name off the plan.
pub fn only_host_plans(before: State, after: State, user_id: Str) -> Bool {
  after.parties.all_changes(before.parties, (_, old_party, new_party) => {
    (some(was), some(party)) = (old_party, new_party) else return true
    keeps_explorer = party.plan.explorer_id == was.plan.explorer_id
      or (was.plan.explorer_id == some(user_id) and party.plan.explorer_id is none)
    was.host_id == user_id or (keeps_explorer and party.plan.cave == was.plan.cave)
  })
}

pub fn plan_is_locked(before: State, after: State) -> Bool {
  after.parties.all_changes(before.parties, (id, old_party, new_party) => {
    was = old_party else return true
    is_in_camp = not before.underway.has(id) and not after.underway.has(id)
    is_in_camp or new_party?.plan == some(was.plan)
  })
}

// The crew sees all of a party, so any change to it could be a signal. This holds for a host too.
pub fn explorer_leaves_party_alone(before: State, after: State, user_id: Str) -> Bool {
  after.parties.all_changes(before.parties, (id, _, _) => {
    is_underground = has_team(before, id) and before.underway.get(id)?.owner == some(user_id)
    not is_underground
  })
}

// The crew sees the explorer's name too, so a new one could say anything.
pub fn explorer_keeps_name(before: State, after: State) -> Bool {
  after.names.all_changes(before.names, (id, old_name, _) => {
    if old_name is none { return true }
    party_ids = before.parties.all_with_key(it => it.member, id).keys()
    party_ids.all(party_id => before.underway.get(party_id)?.owner != some(id))
  })
}

// Each departure saves the name, and nothing else touches it while the party lasts.
pub fn parting_names_are_kept(before: State, after: State) -> Bool {
  after.parties.all_changes(before.parties, (party_id, old_party, new_party) => {
    (some(was), some(party)) = (old_party, new_party) else return true
    was.member_ids.all(id => {
      party.member_ids.has(id)
        or after.parting_names.get((party_id, id)) == some(before.names.get(id) else "")
    })
  })
    and after.parting_names.all_changes(before.parting_names, (key, _, new_name) => {
      party = after.parties.get(key.0) else return new_name is none
      was_member = before.parties.get(key.0) is some(was) and was.member_ids.has(key.1)
      was_member and not party.member_ids.has(key.1)
    })
}

pub fn original_names_are_kept(before: State, after: State) -> Bool {
  after.names.all_changes(before.names, (id, old_name, _) => {
    old_name is none or after.original_names.has(id)
  })
    and after.original_names.all_changes(before.original_names, (id, old_name, new_name) => {
      old_name is none and new_name == some(before.names.get(id) else "")
    })
}

pub fn only_host_begins(before: State, after: State, user_id: Str) -> Bool {
  after.underway.all_changes(before.underway, (id, old_row, _) => {
    old_row is not none or before.parties.get(id)?.host_id == some(user_id)
  })
}

pub fn descents_have_teams(before: State, after: State) -> Bool {
  after.underway.all_changes(before.underway, (id, old_row, new_row) => {
    new_row?.owner == old_row?.owner or has_team(after, id)
  })
    and after.parties.all_changes(before.parties, (id, _, _) => {
      has_team(after, id) or not has_team(before, id)
    })
}

// This is true of a party that's in camp.
fn has_team(db: State, party_id: Str) -> Bool {
  row = db.underway.get(party_id) else return true
  party = db.parties.get(party_id) else return false
  party.plan.explorer_id == some(row.owner)
    and party.member_ids.has(row.owner)
    and party.member_ids.any(id => id != row.owner)
}

pub fn speakers_are_in_earshot(before: State, after: State, user_id: Str) -> Bool {
  after.messages.all_changes(before.messages, (key, _, new_message) => {
    message = new_message else return true
    is_member = after.parties.get(key.0) is some(party) and party.has(user_id)
    is_underground = after.underway.get(key.0)?.owner == some(user_id)
    message.speaker_id == user_id and is_member and not is_underground
  })
}

// Otherwise a stranger could wipe the talk, or the explorer could signal by dropping a message.
pub fn talk_is_dropped_in_earshot(before: State, after: State, user_id: Str) -> Bool {
  after.messages.all_changes(before.messages, (key, old_message, new_message) => {
    if old_message is none { return true }
    is_member = before.parties.get(key.0) is some(party) and party.has(user_id)
    is_underground = before.underway.get(key.0)?.owner == some(user_id)
    new_message is none and is_member and not is_underground
  })
}
