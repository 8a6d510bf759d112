// A party is a group of friends who play together.

pub const max_members = 8

pub type PartyName = Text
  where not it.is_blank() and it.char_count() <= 40, "Enter a name of up to 40 characters."

// `member_ids` is in the order that they joined.
pub data Party { name: PartyName, host_id: Text, member_ids: List<Text> }

pub fn Party.has(self, user_id: Str) -> Bool { @member_ids.has(user_id) }
