import tasks
import server/scenarios { kill, start, wait }
import ../share/tugs { all_short, distance }
import ./account { joined }
import ./friends { ready, set_off }
import ./main { play }
import ./roster
import ./planning

with scenarios

test "a party that makes no mistakes reaches the bottom, and is back in camp" {
  play(() => {
    friends = set_off()
    expect friends.play_to_the_bottom().count(taken => taken is :lower) == 4
    friends.begin()
    expect friends.turn() == TurnId { descent: 2, number: 1 }
  })
}

test "only the explorer sends, and only the crew picks or hauls" {
  play(() => {
    friends = set_off()
    (id, turn, mal) = (friends.party_id, friends.turn(), joined("Mal"))
    send = Server.rope.send(id, turn, all_short)
    expect friends.ann.send(send) fails e and e.message == "Only the explorer can tug the rope."
    expect mal.send(send) fails e and e.kind is :not_found
    friends.cy.send(send)
    for call in [Server.rope.pick(id, turn, :hold), Server.rope.haul(id, turn, :hold)] {
      expect friends.cy.send(call) fails e and e.message == "Only the crew can work the rope."
      expect mal.send(call) fails e and e.kind is :not_found
    }
  })
}

test "a move that's early or late is refused, and doesn't count for another turn" {
  play(() => {
    friends = set_off()
    (id, first) = (friends.party_id, friends.turn())
    pick = Server.rope.pick(id, first, :lower)
    expect friends.bo.send(pick) fails e and e.message == "Nothing has come up the rope yet."

    friends.play_turn(:hold)
    too_late = "The rope has already moved, so that was too late."
    expect friends.cy.send(Server.rope.send(id, first, all_short)) fails e and e.message == too_late
    friends.signal(:hold)
    expect friends.signal(:lower) fails e
      and e.message == "You've already sent this turn's pattern."
    expect friends.bo.send(pick) fails e and e.message == too_late
    expect friends.crew_sight().picks.is_empty()
  })
}

test "a crew that's split can haul after 20 seconds, and two who do so at once move the rope once" {
  play(() => {
    friends = set_off()
    friends.signal(:hold)
    (id, turn) = (friends.party_id, friends.turn())
    crew = [(copy friends.ann, Action.left), (copy friends.bo, Action.right)]
    for (member, choice) in crew { member.send(Server.rope.pick(id, turn, choice)) }
    expect friends.ann.send(Server.rope.haul(id, turn, :left)) fails e
      and e.message == "Give the crew a little longer to agree."

    wait(20s)
    replies = tasks.map_index(2, i => crew[i].0.post_call(Server.rope.haul(id, turn, crew[i].1)))
    expect replies.count(reply => reply.status() == 200) == 1
    expect friends.crew_sight().past.size == 1
  })
}

test "someone who leaves takes their pick with them" {
  play(() => {
    friends = set_off()
    di = joined("Di")
    friends.let_in(di)
    friends.signal(:hold)
    pick = Server.rope.pick(friends.party_id, friends.turn(), :hold)
    di.send(pick)
    di.send(Server.roster.leave(friends.party_id))
    friends.bo.send(pick)
    expect friends.crew_sight().picks.size == 1 and friends.turn().number == 1
    for call in [pick, Server.rope.haul(friends.party_id, friends.turn(), :hold)] {
      expect di.send(call) fails e and e.kind is :not_found
    }
  })
}

test "a signal that's sent again after a restart isn't garbled afresh" {
  play(() => {
    friends = set_off()
    send = Server.rope.send(friends.party_id, friends.turn(), all_short)
    same_call = friends.cy.with_header("idempotency-key", "first-signal")
    same_call.send(send)
    before = friends.crew_sight()
    kill()
    start([])
    same_call.send(send)
    expect friends.crew_sight() == before
  })
}

test "in the Maelstrom some signals arrive whole, and the rest have one tug flipped" {
  play(() => {
    friends = ready()
    friends.ann.send(Server.planning.choose_cave(friends.party_id, :maelstrom))
    friends.begin()
    for _ in 0..24 { friends.play_turn(:hold) }
    sent = friends.explorer_sight().past[0].sent
    flips = friends.crew_sight().past.map(turn => distance(turn.heard, sent))
    expect Set.of(flips).size == 2 and flips.max() == some(1)
  })
}

test "the deciding pick moves the rope once, even if the server crashes or its disk fails" {
  set_time_limit(2m)
  play(() => {
    friends = set_off()
    friends.signal(:left)
    pick = Server.rope.pick(friends.party_id, friends.turn(), :left)
    friends.ann.send(pick)
    same_call = friends.bo.with_header("idempotency-key", "deciding-pick")
    _ = simulate(() => same_call.post_call(pick))
    same_call.send(pick)
    expect friends.explorer_sight().past.size == 1 and friends.explorer_sight().spot.lane == 1
  })
}

test "a descent that's left for six days carries on where it was" {
  play(() => {
    friends = set_off()
    friends.play_turn(:left)
    friends.signal(:hold)
    before = friends.explorer_sight()
    wait(6 * 24h)
    expect friends.explorer_sight() == before
    friends.take_action(:hold)
    expect friends.turn().number == 3
  })
}

test "a caller who skips the page can't send more or fewer than four tugs" {
  play(() => {
    friends = set_off()
    start_of_call =
      `{"party_id":"` + friends.party_id + `","turn":{"descent":1,"number":1},"pattern":`
    for tugs in [`[]`, `["long","long","long"]`, `["long","long","long","long","long"]`] {
      expect friends.cy.post("/_calls/rope/send", "{start_of_call}{tugs}}").status() == 400
    }

    four = `["long","long","long","long"]`
    expect friends.cy.post("/_calls/rope/send", "{start_of_call}{four}}").status() == 200
  })
}
