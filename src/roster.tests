import tasks
import test_tabs { css }
import server/scenarios { becomes_true, wait }
import ../share/code { Code }
import ../share/tugs { all_short }
import ./account { joined }
import ./descent { straight_down }
import ./friends { Friends, gather }
import ./parties
import ./main { play }
import ./rope
import ./state { Entry, Message }
import ./underground

with scenarios

test "joining twice takes one place" {
  play(() => {
    friends = gather()
    friends.let_in(friends.bo)
    expect friends.party().members.size == 3
  })
}

test "seven people race for the last five places, and exactly five get in" {
  play(() => {
    friends = gather()
    join = Server.roster.join(friends.party().invitation)
    late = ["Di", "Ed", "Flo", "Gus", "Hal", "Ivy", "Jo"].map(name => joined(name))
    replies = tasks.map_index(late.size, i => late[i].post_call(join))
    expect replies.count(reply => reply.status() == 200) == 5
    expect replies.count(reply => reply.contains("That party is full")) == 2
  })
}

test "someone whom the host removes is shut out, even with the old invitation" with test_tabs {
  play(() => {
    friends = gather()
    old_invitation = friends.party().invitation
    (host, bo) = (friends.ann.open_tab(friends.address()), friends.bo.open_tab(friends.address()))
    expect not bo.is_visible("Remove Cy")
    host.click("Remove Bo")
    host.click("Remove")
    expect becomes_true(1s, () => bo.has_text(css("body"), "You aren't in this party."))
    expect friends.bo.send(Server.roster.join(old_invitation)) fails e and e.kind is :not_found
  })
}

test "only the host can remove someone, and only someone who is there" {
  play(() => {
    friends = gather()
    remove_cy = Server.roster.remove(friends.party_id, friends.id_of("Cy"))
    expect friends.bo.send(remove_cy) fails e and e.message == "Only the host can do that."
    expect joined("Mal").send(remove_cy) fails e and e.kind is :not_found
    friends.ann.send(remove_cy)
    expect friends.ann.send(remove_cy) fails e and e.message == "They've already left the party."
  })
}

test "a host who is underground can't remove anyone until they're back" {
  play(() => {
    friends = gather()
    friends.plan_for("Ann")
    friends.begin()
    (id, turn) = (friends.party_id, friends.turn())
    friends.ann.send(Server.rope.send(id, turn, all_short))
    friends.bo.send(Server.rope.pick(id, turn, :left))

    remove_cy = Server.roster.remove(id, friends.id_of("Cy"))
    expect friends.ann.send(remove_cy) fails e
      and e.message == "You're too far down to hear or be heard. Use the rope."
    expect friends.party().members.size == 3 and friends.crew_sight().picks.size == 1

    friends.ann.send(Server.underground.call_off(id, 1))
    friends.ann.send(remove_cy)
    expect friends.party().members.size == 2
  })
}

test "the longest member takes over from a host, and the last one out ends the party"
    with test_tabs {
  play(() => {
    friends = gather()
    invitation = friends.party().invitation
    tab = friends.ann.open_tab(friends.address())
    tab.click("Leave the party")
    tab.click("Leave")
    expect tab.address() == "/" and tab.has_text(css(".empty"), "You aren't in a party yet")
    expect friends.bo.send(Server.parties.one(friends.party_id)).am_host
    expect not friends.cy.send(Server.parties.one(friends.party_id)).am_host

    friends.bo.send(Server.roster.leave(friends.party_id))
    friends.cy.send(Server.roster.leave(friends.party_id, is_last: true))
    expect friends.cy.send(Server.roster.join(invitation)) fails e and e.kind is :not_found
  })
}

test "someone who was told that they could come back doesn't delete the party" with test_tabs {
  play(() => {
    friends = gather()
    invitation = friends.party().invitation
    friends.bo.send(Server.roster.leave(friends.party_id))
    tab = friends.cy.open_tab(friends.address())
    tab.click("Leave the party")
    friends.ann.send(Server.roster.leave(friends.party_id))
    wait(1s)
    expect tab.is_visible("You'll need an invitation to come back.")
    tab.click("Leave")
    expect friends.cy.send(Server.roster.preview(invitation)).member_count == 1
    expect tab.has_text(css("body"), "The party has just changed, so you haven't left.")

    tab.click("Leave the party")
    expect tab.has_text(css("dialog"), "it will be deleted with its talk and its logbook")
    tab.click("Leave")
    expect friends.cy.send(Server.parties.mine()).is_empty()
  })
}

// Ann brings in or removes friends until she has `count` of them.
fn keep_company(friends: Friends, count: Int) {
  for i, (name, friend) in [("Bo", copy friends.bo), ("Cy", copy friends.cy)] {
    if i < count {
      friends.let_in(friend)
    } else if friends.party().members.any(member => member.name == name) {
      friends.ann.send(Server.roster.remove(friends.party_id, friends.id_of(name)))
    }
  }
}

test "leaving does what its dialog said, or nothing, whoever comes or goes meanwhile"
    with test_tabs {
  set_time_limit(2m)
  (others_at_first, others_at_last) = (each(0..3), each(0..3))
  play(() => {
    friends = gather()
    keep_company(friends, others_at_first)
    tab = friends.ann.open_tab(friends.address())
    tab.click("Leave the party")
    was_warned = tab.has_text(css("dialog"), "it will be deleted")
    keep_company(friends, others_at_last)
    look_up = Server.roster.preview(friends.party().invitation)
    wait(1s)
    tab.click("Leave")

    has_left = friends.ann.send(Server.parties.mine()).is_empty()
    is_deleted = friends.ann.post_call(look_up).status() == 404
    expect is_deleted == (has_left and was_warned)
    expect has_left == (was_warned == (others_at_last == 0))
  })
}

test "a party's talk and logbook go with it, and no other party's do" {
  var db = State {}
  entry = Entry {
    descent: straight_down(),
    code: Code {},
    explorer_id: "cy",
    crew_ids: [],
    ended: Moment.epoch(),
  }

  for party_id in ["moles", "moles2"] {
    db.messages.put((party_id, "1"), Message { speaker_id: "bo", words: "Hello" })
    db.logbook.put((party_id, 1), entry)
  }

  delete_party(edit db, "moles")
  expect db.messages.size() == 1 and db.messages.count_under("moles2") == 1
  expect db.logbook.size() == 1 and db.logbook.count_under("moles2") == 1
}
