// What the server saves, and the rules that it follows. Rows are held in memory, and each change is
// synced to a log on disk before the reply is sent.
import server/members
import server/private_rows { Private }
import server/saved_state
import server/store
import ../share/code { Code }
import ./descent { Descent }
import ./party { Party }

// A form shows the message that follows each `where`.
pub type UserName = Text
  where not it.is_blank() and it.char_count() <= 40, "Enter a name of up to 40 characters."

pub data PartyIndexes { member: store.Index<Text>, invitation: store.Index<Text> }

pub PartyIndexes is store.Indexes<Text, Party> {
  fn add_keys(edit self, _id: Text, party: Party) {
    @invitation.add_unique(party.invitation)
    for member_id in party.member_ids { @member.add(member_id) }
  }
}

// A descent that has ended, which the whole party may see.
pub data Entry {
  descent: Descent,
  code: Code,
  explorer_id: Text,
  crew_ids: List<Text>,
  ended: Moment,
}

pub type State {
  // By user id. Show these to others, and not email addresses.
  pub names: store.Table<Text, UserName> = store.Table(),
  pub parties: store.Table<Text, Party, store.InMemory, PartyIndexes> = store.Table(),  // by id

  // The descent that each party is on, if any, by the party's id. Its owner is its explorer.
  pub underway: store.Table<Text, Private<Descent>> = store.Table(),
  pub logbook: store.Table<(Text, Int), Entry> = store.Table(),  // by party id and number
}

pub State is store.Tables

pub const database = saved_state.Database<State>.new()

// Users sign in with an email address that they've shown is theirs. Their session is in a cookie.
pub const store_options: saved_state.Options = saved_state.Options {
  members: members.Options { token_transport: :cookie, names: :confirmed_emails },
}

pub State is saved_state.Stored {
  keeps_members = true
  keeps_jobs = true

  // This runs after every change, whichever mutation, job or sign-up made it. If a rule is broken,
  // nothing is saved. state.tests breaks each one on purpose.
  fn rules(before: State, after: State, edit tx: saved_state.Tx) {
    State { names, parties, underway, logbook: _ } = after

    only_own_name = names.all_changes(before.names, (member_id, _, _) => member_id == tx.user_id)
    tx.guard_rule("nobody sets someone else's name", only_own_name)

    only_members = parties.all_changes(before.parties, (_, old_party, new_party) => {
      was = old_party else return true
      was.has(tx.user_id) or new_party == was.with_member(tx.user_id)
    })

    tx.guard_rule("nobody outside a party changes it, except by joining", only_members)

    only_by_choice = parties.all_changes(before.parties, (_, old_party, new_party) => {
      party = new_party else return true
      party.member_ids.all(id => id == tx.user_id or (old_party is some(was) and was.has(id)))
    })

    tx.guard_rule("nobody is put in a party by someone else", only_by_choice)

    only_host_removes = parties.all_changes(before.parties, (_, old_party, new_party) => {
      was = old_party else return true
      was.host_id == tx.user_id
        or was.member_ids.all(
          id => id == tx.user_id or (new_party is some(party) and party.has(id))
        )
    })

    tx.guard_rule("only the host removes someone else", only_host_removes)

    host_stays = parties.all_changes(before.parties, (_, old_party, new_party) => {
      (some(was), some(party)) = (old_party, new_party) else return true
      was.host_id == tx.user_id or party.host_id == was.host_id
    })

    tx.guard_rule("nobody takes the host's place", host_stays)

    only_host_plans = parties.all_changes(before.parties, (_, old_party, new_party) => {
      (some(was), some(party)) = (old_party, new_party) else return true
      keeps_explorer = party.plan.explorer_id == was.plan.explorer_id
        or (was.is_explorer(tx.user_id) and party.plan.explorer_id is none)
      was.host_id == tx.user_id or (keeps_explorer and party.plan.cave == was.plan.cave)
    })

    tx.guard_rule("only the host names the explorer and chooses the cave", only_host_plans)

    plan_is_locked = parties.all_changes(before.parties, (id, old_party, new_party) => {
      not underway.has(id) or new_party?.plan == old_party?.plan
    })

    tx.guard_rule("the code, the explorer and the cave lock when a descent begins", plan_is_locked)

    only_host_begins = underway.all_changes(before.underway, (id, old_row, _) => {
      old_row is not none or before.parties.get(id)?.host_id == some(tx.user_id)
    })

    tx.guard_rule("only the host begins a descent", only_host_begins)

    is_staffed = underway.all_changes(before.underway, (id, _, _) => after.has_rope_team(id))
      and parties.all_changes(before.parties, (id, _, _) => after.has_rope_team(id))
    tx.guard_rule("a descent has the explorer who was named, and a crew", is_staffed)
  }
}

// This is true of a party that's in camp.
fn State.has_rope_team(self, party_id: Str) -> Bool {
  row = @underway.get(party_id) else return true
  @parties.get(party_id) is some(party) and party.is_explorer(row.owner) and party.can_work_a_rope()
}
