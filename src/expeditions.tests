import tasks
import server/scenarios { stored_rows }
import ../share/flips { one_of_each }
import ./account { joined }
import ./friends { gather, ready }
import ./main { play }
import ./parties
import ./roster

with scenarios

test "only the host starts an expedition, in camp, and the cave is then its own" {
  play(() => {
    friends = ready()
    (id, ann) = (friends.party_id, friends.ann)
    start = Server.expeditions.start(id)
    ann.send(Server.planning.choose_cave(id, :maelstrom))
    expect friends.bo.send(start) fails e and e.message == "Only the host can do that."
    expect joined("Mal").send(start) fails e and e.kind is :not_found
    friends.begin()
    expect ann.send(start) fails e
      and e.message == "The descent has begun, so that's locked until it ends."
    friends.call_off()
    expect friends.party().leg is none

    friends.start_expedition(one_of_each)
    for member in [friends.ann, friends.bo, friends.cy] {
      expect member.send(Server.parties.one(id)).leg
        == some(Leg { expedition: 1, stage: :first, waterfall: one_of_each })
    }

    choose = Server.planning.choose_cave(id, :thunder)
    expect ann.send(choose) fails e and e.message == "On an expedition, each leg has its own cave."
    expect ann.send(start) fails e and e.message == "An expedition is already under way."
    expect friends.leg().waterfall == one_of_each

    friends.abandon()
    expect friends.party().leg is none and friends.party().plan.cave == :maelstrom
    ann.send(choose)
  })
}

test "of several starts at the same moment, one is accepted" {
  play(() => {
    friends = gather()
    start = Server.expeditions.start(friends.party_id)
    replies = tasks.map_index(4, _ => friends.ann.post_call(start))
    expect replies.count(reply => reply.status() == 200) == 1 and friends.leg().expedition == 1
  })
}

test "only the host abandons an expedition, and only in camp" {
  play(() => {
    friends = ready()
    friends.start_expedition(one_of_each)
    shown = friends.leg()
    call = Server.expeditions.abandon(friends.party_id, shown)
    expect friends.bo.send(call) fails e and e.message == "Only the host can do that."
    expect joined("Mal").send(call) fails e and e.kind is :not_found
    friends.begin()
    expect friends.ann.send(call) fails e
      and e.message == "The descent has begun, so that's locked until it ends."
    expect friends.leg() == shown and not friends.is_in_camp()
  })
}

test "a late request to abandon doesn't end the next expedition, even with the same waterfall" {
  play(() => {
    friends = gather()
    friends.start_expedition(one_of_each)
    call = Server.expeditions.abandon(friends.party_id, friends.leg())
    friends.ann.send(call)
    changed = "The expedition has just changed, so nothing was abandoned."
    expect friends.ann.send(call) fails e and e.message == changed
    friends.start_expedition(one_of_each)
    expect friends.ann.send(call) fails e and e.message == changed
    expect friends.leg().expedition == 2
  })
}

test "an expedition is deleted with its party" {
  play(() => {
    ann = joined("Ann")
    id = ann.send(Server.parties.start("Just me"))
    ann.send(Server.expeditions.start(id))
    expect stored_rows("expeditions").size == 1
    ann.send(Server.roster.leave(id, is_last: true))
    expect stored_rows("expeditions").is_empty()
  })
}
