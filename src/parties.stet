// Starting a party, and seeing one's own.
import calls
import server/backend { After, Tx, User }
import ../share/leg { Leg }
import ./access
import ./expedition_rules
import ./expeditions { Scorecard }
import ./invitation
import ./names
import ./party { Party, Plan }
import ./planning
import ./state { State }

pub type PartyName = party.PartyName

pub data ListedParty { key id: Text, name: Text, member_names: List<Text>, is_underground: Bool }
pub data Member { key id: Text, name: Text, is_host: Bool, is_me: Bool }

pub data ShownParty {
  id: Text,
  name: Text,
  invitation: Text,
  members: List<Member>,
  plan: Plan,
  leg: Leg?,
  scorecard: Scorecard?,
  best: Int?,
  hitch: Text?,
  am_host: Bool,
  is_full: Bool,
}

const max_parties = 30

export query mine(user: User, db: State) -> List<ListedParty> {
  claim if succeeds {
    every listed in result { access.is_member(db, user, listed.id) }
  }

  access.own_parties(db, user).map(((id, saved)) => ListedParty {
    id,
    name: saved.name,
    member_names: saved.member_ids.map(member_id => names.name_of(db, member_id)),
    is_underground: db.underway.has(id),
  })
}

export query one(user: User, db: State, party_id: Text) -> ShownParty {
  claim if succeeds { access.is_member(db, user, party_id) }
  claim if succeeds { result.leg == expedition_rules.next_leg(db, party_id) }
  claim if succeeds {
    result.best
      == if db.expeditions.row(party_id) is some(latest) {
        expedition_rules.best_after(latest)
      } else {
        none
      }
  }

  saved = access.as_member(db, user, party_id)
  leg = db.leg_of(party_id)
  ShownParty {
    id: party_id,
    name: saved.name,
    invitation: saved.invitation,
    members: saved.member_ids.map(id => Member {
      id,
      name: names.name_of(db, id),
      is_host: id == saved.host_id,
      is_me: id == user.id,
    }),
    plan: saved.plan.on(leg),
    leg,
    scorecard: expeditions.scorecard(db, party_id),
    best: db.expeditions.get(party_id)?.best(),
    hitch: planning.hitch(db, party_id, saved),
    am_host: access.is_host(saved, user),
    is_full: saved.is_full(),
  }
}

// Returns the new party's id. A transaction can't draw random numbers, so that's done first.
export mutation start(_user: User, name: PartyName) -> After<NewParty, Text> {
  After(NewParty { name, invitation: invitation.random() })
}

pub data NewParty { name: PartyName, invitation: Text }

pub NewParty is backend.Change {
  fn save(self, user: User, edit db: State, edit tx: Tx) -> Text {
    check_may_add_party(db, user)
    id = tx.new_id()
    party = Party { name: @name, invitation: @invitation, host_id: user.id, member_ids: [user.id] }
    db.parties.insert(id, party)
    id
  }
}

pub fn check_may_add_party(db: State, user: User) {
  if access.own_parties(db, user).size >= max_parties {
    fail calls.invalid("You're in {max_parties} parties already. Leave one of them first.")
  }
}
