// Which of a party's members the host has named as its explorer.
import ../../src/parties { Member, ShownParty }

pub fn is_explorer(party: ShownParty, member: Member) -> Bool {
  party.plan.explorer_id == some(member.id)
}

// Returns none if nobody has been named.
pub fn explorer_name(party: ShownParty) -> Text? {
  party.members.first_where(member => is_explorer(party, member))?.name
}
