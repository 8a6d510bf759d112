// Each of these plays a scene twice, changing only a secret, and fails if any query or mutation
// then sends an outsider something different.
import server/scenarios { anonymous, TestClient }
import server/two_worlds
import ../share/tugs { all_short }
import ./account { joined }
import ./descent { TurnId }
import ./friends { Friends, gather, ready, set_off }
import ./main { play }
import ./talk
import ./rope
import ./parties
import ./logbook
import ./roster
import ./underground

with scenarios

// Calling the descent off ends it, which is meant to tell.
const ending = "POST /_calls/underground/call_off"

const first_turn = TurnId { descent: 1, number: 1 }

fn try_hauling(friends: Friends, outsider: TestClient) {
  _ = outsider.post_call(Server.rope.haul(friends.party_id, first_turn, :left))
}

test "the crew can't tell one shaft from another" {
  set_time_limit(5m)
  two_worlds.run(play, except: [ending], worlds => {
    friends = ready()
    begin = Server.underground.begin(friends.party_id, friends.party().plan)
    _ = worlds.secretly_either(
      owner: friends.cy,
      outsiders: [friends.ann, friends.bo],
      () => friends.ann.post_call(begin),
      () => {
        // A refused call uses up the random numbers that carved the first world's shaft.
        _ = friends.cy.post_call(begin)
        friends.ann.post_call(begin)
      },
    )

    friends.signal(:hold)
    for crew in [friends.ann, friends.bo] { try_hauling(friends, crew) }
  })
}

test "the explorer can't tell what the crew says or picks" {
  set_time_limit(5m)
  two_worlds.run(play, except: [ending], worlds => {
    friends = set_off()
    friends.signal(:hold)
    _ = worlds.secretly(owner: friends.ann, outsiders: [friends.cy], () => {
      friends.bo.send(Server.rope.pick(friends.party_id, friends.turn(), :left))
      friends.bo.post_call(Server.talk.say(friends.party_id, "Left, surely"))
    })

    try_hauling(friends, friends.cy)
  })
}

test "a stranger can't tell that a party has begun a descent" {
  set_time_limit(5m)

  // The test hands Mal the invitation too, and someone who joins with it is no longer a stranger.
  two_worlds.run(play, except: ["POST /_calls/roster/join"], worlds => {
    (friends, mal) = (ready(), joined("Mal"))
    begin = Server.underground.begin(friends.party_id, friends.party().plan)
    _ = worlds.secretly(
      owner: friends.ann,
      outsiders: [mal, anonymous()],
      () => friends.ann.post_call(begin),
    )
    for outsider in [mal, anonymous()] {
      _ = outsider.post_call(Server.rope.send(friends.party_id, first_turn, all_short))
      _ = outsider.post_call(Server.rope.pick(friends.party_id, first_turn, :left))
      _ = outsider.post_call(Server.underground.call_off(friends.party_id, 1))
      try_hauling(friends, outsider)
    }
  })
}

test "nobody is shown another's email address" {
  play(() => {
    friends = set_off()
    friends.bo.send(Server.talk.say(friends.party_id, "Hello"))
    friends.bo.send(Server.underground.call_off(friends.party_id, 1))
    (id, cy) = (friends.party_id, friends.cy)
    for shown in [
      cy.post_call(Server.parties.mine()),
      cy.post_call(Server.parties.one(id)),
      cy.post_call(Server.talk.list(id)),
      cy.post_call(Server.logbook.report(id, 1)),
      cy.post_call(Server.roster.preview(friends.party().invitation)),
    ] {
      expect (shown.contains("Ann") or shown.contains("Bo")) and not shown.contains("@")
    }
  })
}
