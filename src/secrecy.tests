// Each of these plays a scene twice, changing only a secret, and fails if any query or mutation
// then sends an outsider something different.
import server/scenarios { anonymous, TestClient, wait }
import server/two_worlds
import ../share/flips { one_of_each }
import ../share/leg { Leg }
import ../share/tugs { all_short }
import ./account { joined }
import ./descent { TurnId }
import ./expeditions
import ./friends { Friends, ready, set_off }
import ./luck { calm, flipping }
import ./main { play }
import ./talk
import ./rope
import ./parties
import ./logbook
import ./roster
import ./underground

with scenarios

// Calling the descent off ends it, which is meant to tell.
const ending = "POST /_calls/underground/call_off"

const first_turn = TurnId { descent: 1, number: 1 }

fn try_hauling(friends: Friends, outsider: TestClient) {
  _ = outsider.post_call(Server.rope.haul(friends.party_id, first_turn, :left))
}

fn try_abandoning(friends: Friends, outsider: TestClient) {
  first_leg = Leg { expedition: 1, stage: :first, waterfall: one_of_each }
  _ = outsider.post_call(Server.expeditions.abandon(friends.party_id, first_leg))
}

test "the crew can't tell one shaft from another, on an expedition or off one" {
  set_time_limit(5m)
  is_leg = each(false, true)
  two_worlds.run(play, except: [ending], worlds => {
    friends = ready()
    if is_leg { friends.start_expedition(one_of_each) }
    shown = friends.party()
    begin = Server.underground.begin(friends.party_id, shown.plan, leg: shown.leg)
    _ = worlds.secretly_either(
      owner: friends.cy,
      outsiders: [friends.ann, friends.bo],
      () => friends.ann.post_call(begin),
      () => {
        // A refused call uses up the random numbers that carved the first world's shaft.
        _ = friends.cy.post_call(begin)
        friends.ann.post_call(begin)
      },
    )

    friends.signal(:hold)
    for crew in [friends.ann, friends.bo] {
      try_hauling(friends, crew)
      try_abandoning(friends, crew)
    }

    // The first ledge has no hazard, so this swing is safe in both shafts.
    friends.ann.send(Server.rope.pick(friends.party_id, first_turn, :left))
    wait(20s)
    try_hauling(friends, friends.ann)
    friends.signal(:hold)
  })
}

// A call only gets as far as the signal if it names the right turn, which two_worlds can't guess.
fn try_each_move(friends: Friends, outsider: TestClient) {
  (id, turn) = (friends.party_id, friends.turn())
  _ = outsider.post_call(Server.rope.send(id, turn, all_short))
  _ = outsider.post_call(Server.rope.haul(id, turn, :left))
  _ = outsider.post_call(Server.rope.pick(id, first_turn, :left))
  _ = outsider.post_call(Server.underground.call_off(id, 2))
  try_abandoning(friends, outsider)
}

test "the crew can't tell a pattern that arrived whole from one that was garbled into it" {
  set_time_limit(5m)
  is_acted_on = each(false, true)
  two_worlds.run(play, except: [ending], worlds => {
    friends = set_off()
    _ = worlds.secretly_either(
      owner: friends.cy,
      outsiders: [friends.ann, friends.bo],
      () => friends.send_through("....", calm),
      () => friends.send_through(".-..", flipping(1)),
    )

    expect friends.crew_sight().heard == some(all_short)
    try_each_move(friends, friends.ann)
    wait(20s)
    if is_acted_on {
      _ = friends.ann.post_call(Server.rope.haul(friends.party_id, first_turn, :left))
    }

    try_hauling(friends, friends.bo)
    expect friends.turn().number == if is_acted_on { 2 } else { 1 }
  })
}

test "nothing that's saved when someone comes or goes tells the crew the shaft or the pattern" {
  set_time_limit(5m)
  is_removed = each(false, true)
  two_worlds.run(play, except: [ending], worlds => {
    (friends, di) = (ready(), joined("Di"))
    begin = Server.underground.begin(friends.party_id, friends.party().plan)
    _ = worlds.secretly_either(
      owner: friends.cy,
      outsiders: [friends.ann],
      () => {
        friends.ann.send(begin)
        friends.send_through("....", calm)
      },
      () => {
        // As above, a refused call makes this a different shaft.
        _ = friends.cy.post_call(begin)
        friends.ann.send(begin)
        friends.send_through(".-..", flipping(1))
      },
    )

    friends.let_in(di)
    if is_removed {
      // The worlds' random numbers now differ, so this gives both the same new invitation.
      for _ in 0..12 { Random.below.answer_next(0) }
      friends.ann.send(Server.roster.remove(friends.party_id, friends.id_of("Di")))
    } else {
      di.send(Server.roster.leave(friends.party_id))
    }

    try_hauling(friends, friends.ann)
  })
}

test "the explorer can't tell what arrived" {
  set_time_limit(5m)
  is_acted_on = each(false, true)
  two_worlds.run(play, except: [ending], worlds => {
    friends = set_off()
    _ = worlds.secretly_either(
      owner: friends.bo,
      outsiders: [friends.cy],
      () => friends.send_through("....", calm),
      () => friends.send_through("....", flipping(1)),
    )

    try_each_move(friends, friends.cy)
    if is_acted_on { friends.take_action(:hold) }
  })
}

test "the explorer can't tell what the crew says or picks" {
  set_time_limit(5m)
  two_worlds.run(play, except: [ending], worlds => {
    friends = set_off()
    friends.signal(:hold)
    _ = worlds.secretly(owner: friends.ann, outsiders: [friends.cy], () => {
      friends.bo.send(Server.rope.pick(friends.party_id, friends.turn(), :left))
      friends.bo.post_call(Server.talk.say(friends.party_id, "Left, surely"))
    })

    try_hauling(friends, friends.cy)
  })
}

test "a stranger can't tell that a party has begun a descent" {
  set_time_limit(5m)

  // The test hands Mal the invitation too, and someone who joins with it is no longer a stranger.
  two_worlds.run(play, except: ["POST /_calls/roster/join"], worlds => {
    (friends, mal) = (ready(), joined("Mal"))
    begin = Server.underground.begin(friends.party_id, friends.party().plan)
    _ = worlds.secretly(
      owner: friends.ann,
      outsiders: [mal, anonymous()],
      () => friends.ann.post_call(begin),
    )
    for outsider in [mal, anonymous()] {
      _ = outsider.post_call(Server.rope.send(friends.party_id, first_turn, all_short))
      _ = outsider.post_call(Server.rope.pick(friends.party_id, first_turn, :left))
      _ = outsider.post_call(Server.underground.call_off(friends.party_id, 1))
      try_hauling(friends, outsider)
      try_abandoning(friends, outsider)
    }
  })
}

test "nobody is shown another's email address" {
  play(() => {
    friends = set_off()
    friends.bo.send(Server.talk.say(friends.party_id, "Hello"))
    friends.bo.send(Server.underground.call_off(friends.party_id, 1))
    (id, cy) = (friends.party_id, friends.cy)
    for shown in [
      cy.post_call(Server.parties.mine()),
      cy.post_call(Server.parties.one(id)),
      cy.post_call(Server.talk.list(id)),
      cy.post_call(Server.logbook.report(id, 1)),
      cy.post_call(Server.roster.preview(friends.party().invitation)),
    ] {
      expect (shown.contains("Ann") or shown.contains("Bo")) and not shown.contains("@")
    }

    listed = friends.bo.post_call(Server.logbook.list(id))
    expect listed.contains("Cy") and not listed.contains("@")

    friends.begin()
    friends.signal(:hold)
    friends.ann.send(Server.rope.pick(id, friends.turn(), :hold))
    seen = friends.bo.post_call(Server.underground.look(id))
    expect seen.contains(friends.id_of("Ann")) and not seen.contains("@")
  })
}
