// A party is a group of friends who play together.
import ../share/cave { Cave }
import ../share/code { Code }
import ../share/leg { Leg }
import ./descent_rules

pub const max_members = 8

pub type PartyName = Text
  where not it.is_blank() and it.char_count() <= 40, "Enter a name of up to 40 characters."

// What the party has settled for its next descent.
pub data Plan { code: Code = Code {}, explorer_id: Text? = none, cave: Cave = :dripstone }

// A leg has its own cave. The one that the host chose is kept for after the expedition.
pub fn Plan.on(self, leg: Leg?) -> Plan { Plan { ..self, cave: leg?.stage.cave else @cave } }

// `member_ids` is in the order that they joined. Whoever knows `invitation` may join.
pub data Party {
  name: PartyName,
  invitation: Text,
  host_id: Text,
  member_ids: List<Text>,
  plan: Plan = Plan {},
}

pub fn Party.has(self, user_id: Str) -> Bool {
  claim result == any id in @member_ids { id == user_id }

  @member_ids.has(user_id)
}

pub fn Party.is_explorer(self, user_id: Str) -> Bool { @plan.explorer_id == some(user_id) }

pub fn Party.crew_ids(self) -> List<Text> {
  claim result == descent_rules.crew_of(self)

  @member_ids.filter(id => not @is_explorer(id))
}

pub fn Party.is_full(self) -> Bool { @member_ids.size >= max_members }

pub fn Party.with_member(self, user_id: Str) -> Party {
  Party { ..self, member_ids: @member_ids + [Text(user_id)] }
}

// Returns none if nobody is left. A host is replaced by whoever has been there longest.
pub fn Party.without_member(self, user_id: Str) -> Party? {
  member_ids = @member_ids.filter(id => id != user_id)
  longest_there = try member_ids.first()
  host_id = if @host_id == user_id { copy longest_there } else { @host_id }
  explorer_id = if @is_explorer(user_id) { none } else { @plan.explorer_id }
  Party { ..self, host_id, member_ids, plan: Plan { ..@plan, explorer_id } }
}

// Whether the party has an explorer, and at least one other person.
pub fn Party.can_work_a_rope(self) -> Bool {
  @plan.explorer_id is some(explorer_id)
    and @has(explorer_id)
    and @member_ids.any(id => id != explorer_id)
}
