// What a party says to one another, in camp and at the top of the rope.
import server/backend { Tx, User }
import ./access
import ./names
import ./state { Message, State }

pub type Words = state.Words

pub data Remark { key id: Text, speaker: Text, words: Text, is_mine: Bool }

const most_kept = 100

// Gives the oldest first.
export query list(user: User, db: State, party_id: Text) -> List<Remark> {
  claim if succeeds { access.is_member(db, user, party_id) }
  claim if succeeds { db.underway.row(party_id)?.owner != some(user.id) }

  _ = access.in_earshot(db, user, party_id)
  db.messages.all().under(party_id).to_list().map(((key, message)) => Remark {
    id: key.1,
    speaker: names.name_in(db, party_id, message.speaker_id),
    words: message.words,
    is_mine: message.speaker_id == user.id,
  })
}

export mutation say(user: User, edit db: State, edit tx: Tx, party_id: Text, words: Words) {
  _ = access.in_earshot(db, user, party_id)
  db.messages.insert((party_id, tx.new_id()), Message { speaker_id: user.id, words })
  if db.messages.count_under(party_id) > most_kept {
    for oldest in db.messages.all().under(party_id).limit(1).keys() { db.messages.remove(oldest) }
  }
}
