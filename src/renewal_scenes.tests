// Scenes of a host who makes a new invitation.
import tasks
import test_tabs { css }
import server/scenarios { becomes_true, kill, start, TestClient, wait }
import ./account { joined }
import ./friends { gather, ready, set_off }
import ./main { play }
import ./parties
import ./roster
import ./underground
import ./talk
import ./logbook

with scenarios

test "a host shuts out someone who called off a descent and left" with test_tabs {
  set_time_limit(2m)
  play(() => {
    (friends, mal) = (ready(), joined("Mal"))
    (id, former) = (friends.party_id, friends.party().invitation)
    friends.bo.send(Server.talk.say(id, "Hello"))
    friends.begin()
    friends.let_in(mal)
    mal.send(Server.underground.call_off(id, 1))
    mal.send(Server.roster.leave(id))
    before = friends.party()
    (said, logged) =
      (friends.bo.send(Server.talk.list(id)), friends.bo.send(Server.logbook.list(id)))

    tabs = [friends.ann, friends.bo, friends.cy].map(member => member.open_tab(friends.address()))
    (host, mals_tab) = (tabs[0], mal.open_tab("/join/{former}"))
    expect tabs.map(tab => tab.is_visible("New invitation")) == [true, false, false]
    host.click("New invitation")
    expect host.has_text(css("dialog"), "The old invitation and its link will stop working.")
    host.click("Cancel")
    wait(1s)
    expect friends.party() == before and mals_tab.is_visible("Ann hosts this party of 3.")

    host.click("New invitation")
    host.click("Make a new one")
    wait(1s)
    renewed = friends.party().invitation
    expect renewed != former
    for tab in tabs { expect tab.texts(css(".invitation code")) == [renewed] }
    host.click("Copy link")
    expect host.copied() is some(copied) and copied.ends_with("/join/{renewed}")

    refusal = "No party has that invitation. Check it, or ask for a new one."
    for tab in [mals_tab, mal.open_tab("/join/{former}")] {
      shown = tab.title() + tab.screen()
      expect tab.is_visible(refusal) and not shown.contains("Moles") and not shown.contains("Ann")
    }

    expect mal.send(Server.roster.join(former)) fails e and e.message == refusal
    expect friends.party() == parties.ShownParty { ..before, invitation: renewed }
    expect joined("Ed").send(Server.roster.join(renewed)) == id
    expect said.size == 1 and friends.bo.send(Server.talk.list(id)) == said
    expect logged.size == 1 and friends.bo.send(Server.logbook.list(id)) == logged
  })
}

test "a host has the button on the crew, but not underground" with test_tabs {
  explorer = each("Ann", "Cy")
  play(() => {
    friends = gather()
    friends.plan_for(explorer)
    friends.begin()
    host = friends.ann.open_tab(friends.address())
    expect host.is_visible("New invitation") == (explorer != "Ann")
    expect not friends.bo.open_tab(friends.address()).is_visible("New invitation")
  })
}

test "a host's answer counts for as long as the question is on the screen" with test_tabs {
  meanwhile = each("fills up", "called off", "lost reply")
  play(() => {
    friends = set_off()
    former = friends.party().invitation
    host = friends.ann.open_tab(friends.address())
    host.click("New invitation")
    match meanwhile {
      "fills up" => for name in ["Di", "Ed", "Flo", "Gus", "Hal"] { friends.let_in(joined(name)) }
      "called off" => friends.bo.send(Server.underground.call_off(friends.party_id, 1))
      else => {}
    }

    wait(1s)
    if meanwhile == "called off" {
      // Going to the report withdraws the question.
      expect host.count(css("dialog")) == 0 and friends.party().invitation == former
      return
    }

    if meanwhile == "lost reply" { host.set_network(:lost_reply(1)) }
    host.click("Make a new one")
    expect becomes_true(10s, () => host.is_visible("The old invitation no longer works."))
    expect friends.party().invitation != former
  })
}

test "a full party shows no invitation, but its host can still make a new one" with test_tabs {
  play(() => {
    friends = gather()
    for name in ["Di", "Ed", "Flo", "Gus", "Hal"] { friends.let_in(joined(name)) }
    former = friends.party().invitation
    (host, bo) = (friends.ann.open_tab(friends.address()), friends.bo.open_tab(friends.address()))
    for tab in [host, bo] {
      expect not tab.screen().contains(former) and not tab.is_visible("Copy link")
    }

    host.click("New invitation")
    host.click("Make a new one")
    friends.cy.send(Server.roster.leave(friends.party_id))
    renewed = friends.party().invitation
    expect renewed != former and becomes_true(1s, () => bo.is_visible(renewed))
  })
}

test "only the host makes a new invitation, and not from underground" {
  play(() => {
    friends = gather()
    friends.plan_for("Ann")
    before = friends.party()
    renew = Server.roster.renew_invitation(friends.party_id)
    expect friends.bo.send(renew) fails e and e.message == "Only the host can do that."
    expect joined("Mal").send(renew) fails e and e.kind is :not_found

    friends.begin()
    expect friends.ann.send(renew) fails e
      and e.message == "You're too far down to hear or be heard. Use the rope."
    expect friends.party() == before

    friends.bo.send(Server.underground.call_off(friends.party_id, 1))
    friends.ann.send(renew)
    after = friends.party()
    expect after.invitation != before.invitation and after.invitation.replace("-", "").size == 12
    expect after == parties.ShownParty { ..before, invitation: after.invitation }
  })
}

fn answers(asker: TestClient, typed: Str) -> List<(Int, Text)> {
  replies = [
    asker.post_call(Server.roster.preview(typed)),
    asker.post_call(Server.roster.join(typed)),
  ]
  replies.map(reply => (reply.status(), reply.body))
}

test "an old invitation is answered just as one that never existed, even after a restart" {
  play(() => {
    (friends, mal) = (gather(), joined("Mal"))
    former = friends.party().invitation
    friends.ann.send(Server.roster.renew_invitation(friends.party_id))
    if each(false, true) {
      kill()
      start([])
    }

    for asker in [mal, friends.bo] {
      never_existed = answers(asker, "AAAA-BBBB-CCCC")
      expect never_existed.all(answer => answer.0 == 404)
      expect answers(asker, former) == never_existed
      expect answers(asker, "https://tugs.example.com/join/{former}") == never_existed
    }
  })
}

test "whoever races a new invitation is either in the party or refused" {
  host_place = each(0..4)
  play(() => {
    friends = gather()
    former = friends.party().invitation
    late = ["Di", "Ed", "Flo", "Gus"].map(name => joined(name))
    replies = tasks.map_index(4, i => if i == host_place {
      friends.ann.post_call(Server.roster.renew_invitation(friends.party_id))
    } else {
      late[i].post_call(Server.roster.join(former))
    })

    expect replies[host_place].status() == 200 and friends.party().invitation != former
    for i, reply in replies {
      if i == host_place { continue }
      is_member = not late[i].send(Server.parties.mine()).is_empty()
      expect reply.status() == if is_member { 200 } else { 404 }
    }
  })
}
