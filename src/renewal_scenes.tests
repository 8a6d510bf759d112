// Scenes of a host who makes a new invitation.
import tasks
import server/scenarios { kill, start, TestClient }
import ./account { joined }
import ./friends { gather }
import ./main { play }
import ./parties
import ./roster
import ./underground

with scenarios

test "only the host makes a new invitation, and not from underground" {
  play(() => {
    friends = gather()
    friends.plan_for("Ann")
    before = friends.party()
    renew = Server.roster.renew_invitation(friends.party_id)
    expect friends.bo.send(renew) fails e and e.message == "Only the host can do that."
    expect joined("Mal").send(renew) fails e and e.kind is :not_found

    friends.begin()
    expect friends.ann.send(renew) fails e
      and e.message == "You're too far down to hear or be heard. Use the rope."
    expect friends.party() == before

    friends.bo.send(Server.underground.call_off(friends.party_id, 1))
    friends.ann.send(renew)
    after = friends.party()
    expect after.invitation != before.invitation and after.invitation.replace("-", "").size == 12
    expect after == parties.ShownParty { ..before, invitation: after.invitation }
  })
}

fn answers(asker: TestClient, typed: Str) -> List<(Int, Text)> {
  replies = [
    asker.post_call(Server.roster.preview(typed)),
    asker.post_call(Server.roster.join(typed)),
  ]
  replies.map(reply => (reply.status(), reply.body))
}

test "an old invitation is answered just as one that never existed, even after a restart" {
  play(() => {
    (friends, mal) = (gather(), joined("Mal"))
    former = friends.party().invitation
    friends.ann.send(Server.roster.renew_invitation(friends.party_id))
    if each(false, true) {
      kill()
      start([])
    }

    for asker in [mal, friends.bo] {
      never_existed = answers(asker, "AAAA-BBBB-CCCC")
      expect never_existed.all(answer => answer.0 == 404)
      expect answers(asker, former) == never_existed
      expect answers(asker, "https://tugs.example.com/join/{former}") == never_existed
    }
  })
}

test "whoever races a new invitation is either in the party or refused" {
  host_place = each(0..4)
  play(() => {
    friends = gather()
    former = friends.party().invitation
    late = ["Di", "Ed", "Flo", "Gus"].map(name => joined(name))
    replies = tasks.map_index(4, i => if i == host_place {
      friends.ann.post_call(Server.roster.renew_invitation(friends.party_id))
    } else {
      late[i].post_call(Server.roster.join(former))
    })

    expect replies[host_place].status() == 200 and friends.party().invitation != former
    for i, reply in replies {
      if i == host_place { continue }
      is_member = not late[i].send(Server.parties.mine()).is_empty()
      expect reply.status() == if is_member { 200 } else { 404 }
    }
  })
}
