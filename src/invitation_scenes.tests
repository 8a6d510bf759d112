// Scenes of a party's invitation.
import tasks
import test_tabs { BrowserTab, css, open_tab }
import server/scenarios { becomes_true, kill, start, TestClient, wait }
import ./account { join_by_form, joined }
import ./friends { Friends, gather, ready, set_off }
import ./main { play }
import ./parties
import ./roster
import ./underground
import ./talk
import ./logbook

with scenarios

const no_such_invitation = "No party has that invitation. Check it, or ask for a new one."

fn enter_invitation(person: TestClient, typed: Str) -> BrowserTab {
  tab = person.open_tab("/")
  tab.type("Invitation", typed)
  tab.click("Join a party")
  tab
}

fn fill_up(friends: Friends) {
  for name in ["Di", "Ed", "Flo", "Gus", "Hal"] { friends.let_in(joined(name)) }
}

// ---- Using one

test "a friend follows the link, makes an account and appears on the host's screen" with test_tabs {
  play(() => {
    friends = gather()
    host = friends.ann.open_tab(friends.address())
    host.click("Copy link")
    link = "/join/{friends.party().invitation}"
    expect host.copied() is some(copied) and copied.ends_with(link)

    guest = open_tab(link)
    join_by_form(guest, "Di")
    expect guest.is_visible("Ann hosts this party of 3.")
    guest.click("Join the party")
    expect guest.address() == friends.address()
    expect becomes_true(1s, () => host.texts(css(".member-name")) == ["Ann", "Bo", "Cy", "Di"])
  })
}

test "an invitation can be typed carelessly, and a wrong one is explained" with test_tabs {
  play(() => {
    friends = gather()
    tab = enter_invitation(joined("Di"), "AAAA-AAAA")
    expect tab.is_visible(no_such_invitation)
    tab.type("Invitation", friends.party().invitation.lower_ascii().replace("-", " "))
    tab.click("Join a party")
    expect tab.address() == friends.address()
  })
}

// Ann starts a party whose invitation is K7QM-2X9D-HT4W, and this returns its address.
fn start_with_known_invitation() -> Text {
  ann = joined("Ann")
  for place in [9, 28, 13, 10, 23, 20, 30, 3, 7, 16, 25, 19] { Random.below.answer_next(place) }
  id = ann.send(Server.parties.start("Moles"))
  expect ann.send(Server.parties.one(id)).invitation == "K7QM-2X9D-HT4W"
  "/parties/{id}"
}

test "the Invitation field takes a whole link, as well as a bare invitation" with test_tabs {
  play(() => {
    camp = start_with_known_invitation()
    for (name, pasted) in [
      ("Bo", "https://tugs.example.com/join/K7QM-2X9D-HT4W"),
      ("Cy", " https://tugs.example.com/join/k7qm-2x9d-ht4w/?from=chat#top "),
      ("Di", "k7qm2x9dht4w"),
    ] {
      tab = enter_invitation(joined(name), pasted)
      expect tab.address() == camp and tab.texts(css(".member-name")).has(name)
    }
  })
}

test "whatever is copied or shown of an invitation lets a friend in when it's pasted"
    with test_tabs {
  play(() => {
    friends = gather()
    host = friends.ann.open_tab(friends.address())
    host.click("Copy link")
    copied = host.copied() else panic("the button copies something")
    for i, pasted in [copied] + host.texts(css(".invitation code")) {
      tab = enter_invitation(joined("Guest{i}"), pasted)
      expect tab.address() == friends.address()
    }

    expect friends.party().members.size == 5
  })
}

test "a link with no invitation, or with a wrong one, is refused" with test_tabs {
  pasted = each("https://tugs.example.com/join/", "https://tugs.example.com/join/AAAA-BBBB-CCCC")
  play(() => {
    _ = start_with_known_invitation()
    tab = enter_invitation(joined("Bo"), pasted)
    expect tab.is_visible(no_such_invitation) and tab.address() == "/"
  })
}

test "someone who is in 30 parties has to leave one to join another, but not to go to their own"
    with test_tabs {
  play(() => {
    (friends, di) = (gather(), joined("Di"))
    typed = friends.party().invitation
    others = List.filled_by(30, i => di.send(Server.parties.start("Party {i}")))
    too_many = "You're in 30 parties already. Leave one of them first."
    expect enter_invitation(di, typed).is_visible(too_many)
    expect friends.party().members.size == 3

    di.send(Server.roster.leave(others[0], is_last: true))
    for _ in 0..2 {
      tab = enter_invitation(di, typed)
      expect tab.address() == friends.address() and not tab.is_visible(too_many)
      expect tab.texts(css(".member-name")) == ["Ann", "Bo", "Cy", "Di"]
      expect di.send(Server.parties.mine()).size == 30
    }
  })
}

test "a full party's invitation takes one of its members to camp" with test_tabs {
  play(() => {
    friends = gather()
    fill_up(friends)
    typed = friends.party().invitation
    tab = friends.bo.open_tab("/join/{typed}")
    expect tab.is_visible("Ann hosts this party of 8.") and not tab.is_visible("Join the party")
    tab.click("Go to your party")
    expect tab.address() == friends.address() and tab.is_visible("In camp")

    expect enter_invitation(friends.bo, typed).address() == friends.address()
    expect friends.party().members.size == 8
  })
}

// ---- Making a new one

type Occasion = new_party | removal | renewal

fn fresh_invitation(friends: Friends, occasion: Occasion) -> Text {
  if occasion is :new_party {
    id = friends.ann.send(Server.parties.start("Bats"))
    shown = friends.ann.send(Server.parties.one(id))
    friends.ann.send(Server.roster.leave(id, is_last: true))
    return shown.invitation
  }

  if occasion is :removal {
    friends.ann.send(Server.roster.remove(friends.party_id, friends.id_of("Bo")))
    friends.let_in(friends.bo)
  } else {
    friends.ann.send(Server.roster.renew_invitation(friends.party_id))
  }

  friends.party().invitation
}

test "however an invitation is made, it's one of too many to guess" {
  set_time_limit(2m)
  occasion = each(Occasion.all)
  play(() => {
    friends = gather()
    var drawn = List<Text>()
    for _ in 0..200 { drawn.push(fresh_invitation(friends, occasion)) }
    expect Set.of(drawn).size == 200

    // This multiplies the number of characters that turned up in each place.
    var possible = 1
    for place in 0..drawn[0].size { possible *= Set.of(drawn.map(code => code[place])).size }
    expect possible > 10.pow(17)
  })
}

test "a host shuts out someone who called off a descent and left" with test_tabs {
  set_time_limit(2m)
  play(() => {
    (friends, mal) = (ready(), joined("Mal"))
    (id, former) = (friends.party_id, friends.party().invitation)
    friends.bo.send(Server.talk.say(id, "Hello"))
    friends.begin()
    friends.let_in(mal)
    mal.send(Server.underground.call_off(id, 1))
    mal.send(Server.roster.leave(id))
    before = friends.party()
    (said, logged) =
      (friends.bo.send(Server.talk.list(id)), friends.bo.send(Server.logbook.list(id)))

    tabs = [friends.ann, friends.bo, friends.cy].map(member => member.open_tab(friends.address()))
    (host, mals_tab) = (tabs[0], mal.open_tab("/join/{former}"))
    expect tabs.map(tab => tab.is_visible("New invitation")) == [true, false, false]
    host.click("New invitation")
    expect host.has_text(css("dialog"), "The old invitation and its link will stop working.")
    host.click("Cancel")
    wait(1s)
    expect friends.party() == before and mals_tab.is_visible("Ann hosts this party of 3.")

    host.click("New invitation")
    host.click("Make a new one")
    wait(1s)
    renewed = friends.party().invitation
    expect renewed != former
    for tab in tabs { expect tab.texts(css(".invitation code")) == [renewed] }
    host.click("Copy link")
    expect host.copied() is some(copied) and copied.ends_with("/join/{renewed}")

    for tab in [mals_tab, mal.open_tab("/join/{former}")] {
      shown = tab.title() + tab.screen()
      expect tab.is_visible(no_such_invitation)
        and not shown.contains("Moles")
        and not shown.contains("Ann")
    }

    expect mal.send(Server.roster.join(former)) fails e and e.message == no_such_invitation
    expect friends.party() == parties.ShownParty { ..before, invitation: renewed }
    expect joined("Ed").send(Server.roster.join(renewed)) == id
    expect said.size == 1 and friends.bo.send(Server.talk.list(id)) == said
    expect logged.size == 1 and friends.bo.send(Server.logbook.list(id)) == logged
  })
}

test "a host has the button on the crew, but not underground" with test_tabs {
  explorer = each("Ann", "Cy")
  play(() => {
    friends = gather()
    friends.plan_for(explorer)
    friends.begin()
    host = friends.ann.open_tab(friends.address())
    expect host.is_visible("New invitation") == (explorer != "Ann")
    expect not friends.bo.open_tab(friends.address()).is_visible("New invitation")
  })
}

test "a host's answer counts for as long as the question is on the screen" with test_tabs {
  meanwhile = each("fills up", "called off", "lost reply")
  play(() => {
    friends = set_off()
    former = friends.party().invitation
    host = friends.ann.open_tab(friends.address())
    host.click("New invitation")
    match meanwhile {
      "fills up" => fill_up(friends)
      "called off" => friends.bo.send(Server.underground.call_off(friends.party_id, 1))
      else => {}
    }

    wait(1s)
    if meanwhile == "called off" {
      // Going to the report withdraws the question.
      expect host.count(css("dialog")) == 0 and friends.party().invitation == former
      return
    }

    if meanwhile == "lost reply" { host.set_network(:lost_reply(1)) }
    host.click("Make a new one")
    expect becomes_true(10s, () => host.is_visible("The old invitation no longer works."))
    expect friends.party().invitation != former
  })
}

test "a full party shows no invitation, but its host can still make a new one" with test_tabs {
  play(() => {
    friends = gather()
    fill_up(friends)
    former = friends.party().invitation
    (host, bo) = (friends.ann.open_tab(friends.address()), friends.bo.open_tab(friends.address()))
    for tab in [host, bo] {
      expect not tab.screen().contains(former) and not tab.is_visible("Copy link")
    }

    host.click("New invitation")
    host.click("Make a new one")
    friends.cy.send(Server.roster.leave(friends.party_id))
    renewed = friends.party().invitation
    expect renewed != former and becomes_true(1s, () => bo.is_visible(renewed))
  })
}

test "only the host makes a new invitation, and not from underground" {
  play(() => {
    friends = gather()
    friends.plan_for("Ann")
    before = friends.party()
    renew = Server.roster.renew_invitation(friends.party_id)
    expect friends.bo.send(renew) fails e and e.message == "Only the host can do that."
    expect joined("Mal").send(renew) fails e and e.kind is :not_found

    friends.begin()
    expect friends.ann.send(renew) fails e
      and e.message == "You're too far down to hear or be heard. Use the rope."
    expect friends.party() == before

    friends.bo.send(Server.underground.call_off(friends.party_id, 1))
    friends.ann.send(renew)
    after = friends.party()
    expect after.invitation != before.invitation and after.invitation.replace("-", "").size == 12
    expect after == parties.ShownParty { ..before, invitation: after.invitation }
  })
}

fn answers(asker: TestClient, typed: Str) -> List<(Int, Text)> {
  replies = [
    asker.post_call(Server.roster.preview(typed)),
    asker.post_call(Server.roster.join(typed)),
  ]
  replies.map(reply => (reply.status(), reply.body))
}

test "an old invitation is answered just as one that never existed, even after a restart" {
  play(() => {
    (friends, mal) = (gather(), joined("Mal"))
    former = friends.party().invitation
    friends.ann.send(Server.roster.renew_invitation(friends.party_id))
    if each(false, true) {
      kill()
      start([])
    }

    for asker in [mal, friends.bo] {
      never_existed = answers(asker, "AAAA-BBBB-CCCC")
      expect never_existed.all(answer => answer.0 == 404)
      expect answers(asker, former) == never_existed
      expect answers(asker, "https://tugs.example.com/join/{former}") == never_existed
    }
  })
}

test "whoever races a new invitation is either in the party or refused" {
  host_place = each(0..4)
  play(() => {
    friends = gather()
    former = friends.party().invitation
    late = ["Di", "Ed", "Flo", "Gus"].map(name => joined(name))
    replies = tasks.map_index(4, i => if i == host_place {
      friends.ann.post_call(Server.roster.renew_invitation(friends.party_id))
    } else {
      late[i].post_call(Server.roster.join(former))
    })

    expect replies[host_place].status() == 200 and friends.party().invitation != former
    for i, reply in replies {
      if i == host_place { continue }
      is_member = not late[i].send(Server.parties.mine()).is_empty()
      expect reply.status() == if is_member { 200 } else { 404 }
    }
  })
}
