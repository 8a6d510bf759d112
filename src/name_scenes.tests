// Scenes of people who change their name.
import test_tabs { BrowserTab, css }
import server/scenarios { becomes_true, kill, start, wait }
import ../share/flips { one_of_each }
import ./account { joined }
import ./friends { gather, ready, set_off }
import ./main { play }
import ./underground
import ./talk
import ./logbook
import ./parties
import ./roster
import ./planning

with scenarios, test_tabs

const changed = "Your name has been changed."

fn rename(tab: BrowserTab, name: Str) {
  tab.type("Name", name)
  tab.click("Change name")
}

fn name_at_top(tab: BrowserTab) -> Text { tab.texts(css(".account .wide-only")).join("") }

test "Bo becomes Bodhi, and Ann's open camp shows it" {
  play(() => {
    friends = gather()
    (ann, bo) = (friends.ann.open_tab(friends.address()), friends.bo.open_tab(friends.address()))
    bo.click("Your account")
    expect bo.texts(css("main form button")) == ["Change name", "Change password"]
    expect bo.value("Name") == "Bo" and not bo.is_visible(changed)
    rename(bo, "Bodhi")
    expect bo.texts(css("main [role=status]")) == [changed, ""]
    expect name_at_top(bo) == "Bodhi" and bo.value("Name") == "Bodhi"

    wait(1s)
    expect ann.texts(css(".member-name")) == ["Ann", "Bodhi", "Cy"]
    expect ann.texts(css(".explorers strong")) == ["Ann", "Bodhi", "Cy"]
    bo.reload()
    expect bo.value("Name") == "Bodhi"
  })
}

test "a name that's refused stays in the field, with the reason beside it" {
  name = each("", "   ", "x".repeat(41))
  play(() => {
    tab = joined("Bo").open_tab("/account")
    tab.click("Change name")
    expect tab.is_visible(changed)
    rename(tab, name)
    expect tab.texts(css("label + .field-error")) == ["Enter a name of up to 40 characters."]
    expect tab.value("Name") == name and name_at_top(tab) == "Bo" and not tab.is_visible(changed)
  })
}

test "a name shows just as it was typed, and can be saved twice" {
  name = each("é".repeat(40), "<b>Bo</b>")
  play(() => {
    friends = gather()
    (ann, bo) = (friends.ann.open_tab(friends.address()), friends.bo.open_tab("/account"))
    for _ in 0..2 {
      rename(bo, name)
      expect bo.is_visible(changed) and name_at_top(bo) == name
    }

    wait(1s)
    expect ann.texts(css(".member-name"))[1] == name and ann.count(css(".members b")) == 0
  })
}

test "an explorer is told why their name has to wait, and can save it once the descent ends" {
  play(() => {
    friends = set_off()
    (bo, cy) = (friends.bo.open_tab(friends.address()), friends.cy.open_tab("/account"))
    rename(cy, "Swing left!")
    wait(1s)
    expect cy.texts(css("label + .field-error"))
      == ["You're exploring with Moles. Change your name when that descent has ended."]
    expect cy.value("Name") == "Swing left!" and not cy.is_visible(changed)
    expect bo.texts(css(".member-name")) == ["Ann", "Bo", "Cy"]

    friends.call_off()
    cy.click("Change name")
    expect cy.is_visible(changed) and name_at_top(cy) == "Swing left!"
  })
}

test "the field follows a change from another device, even after a save whose reply was lost" {
  play(() => {
    bo = joined("Bo")
    tab = bo.open_tab("/account")
    tab.set_network(:lost_reply(1))
    rename(tab, "Bodhi")
    expect becomes_true(10s, () => tab.is_visible(changed))
    bo.send(Server.account.change_name("Bob"))
    wait(1s)
    expect tab.value("Name") == "Bob" and name_at_top(tab) == "Bob"
  })
}

test "new names replace the old in the logbook, the report and the talk, but not in its words" {
  play(() => {
    friends = set_off()
    id = friends.party_id
    friends.play_turn(:left)
    friends.bo.send(Server.underground.call_off(id, 1))
    friends.bo.send(Server.talk.say(id, "Bo here, sorry Cy"))
    var expected = friends.ann.send(Server.logbook.report(id, 1))
    camp = friends.ann.open_tab(friends.address())
    report = friends.ann.open_tab("{friends.address()}/descents/1")

    friends.bo.send(Server.account.change_name("Bodhi"))
    friends.cy.send(Server.account.change_name("Cyrus"))
    wait(1s)
    expect camp.texts(css(".logbook tbody td:nth-child(3)")) == ["Cyrus"]
    expect camp.texts(css(".remark > *")) == ["Bodhi", "Bo here, sorry Cy"]
    expect report.is_visible("Cyrus explored, with Ann and Bodhi on the rope.")
    expect report.texts(css("h1")) == ["Bodhi called it off."]

    expected.summary.explorer = "Cyrus"
    expected.crew = ["Ann", "Bodhi"]
    expected.called_off_by = "Bodhi"
    expect expected.turns.size == 1 and friends.ann.send(Server.logbook.report(id, 1)) == expected
  })
}

test "a new name shows in each of a person's parties, and on the invitation that they had" {
  play(() => {
    (friends, di) = (gather(), joined("Di"))
    voles = di.send(Server.parties.one(di.send(Server.parties.start("Voles"))))
    _ = friends.ann.send(Server.roster.join(voles.invitation))
    invitation = friends.party().invitation
    (listed, invited) = (di.open_tab("/"), joined("Ed").open_tab("/join/{invitation}"))

    friends.ann.send(Server.account.change_name("Annika"))
    wait(1s)
    expect listed.texts(css(".parties hgroup > *")) == ["Voles", "Di and Annika"]
    expect invited.is_visible("Annika hosts this party of 3.")
    expect friends.party().invitation == invitation and friends.party().am_host
  })
}

test "someone who takes the host's name gets nothing of hers" {
  play(() => {
    friends = gather()
    (id, bo_id, cy_id) = (friends.party_id, friends.id_of("Bo"), friends.id_of("Cy"))
    friends.ann.send(Server.talk.say(id, "I'm the host"))
    friends.bo.send(Server.talk.say(id, "So am I"))
    friends.bo.send(Server.account.change_name("Ann"))
    for call in [Server.planning.name_explorer(id, bo_id), Server.roster.remove(id, cy_id)] {
      expect friends.bo.send(call) fails e and e.message == "Only the host can do that."
    }

    (ann, bo) = (friends.ann.open_tab(friends.address()), friends.bo.open_tab(friends.address()))
    expect bo.texts(css(".member-name")) == ["Ann", "Ann", "Cy"]
    expect bo.texts(css(".member-name + small")) == ["host", "you", ""]
    expect bo.texts(css(".remark.mine span")) == ["So am I"]
    expect ann.texts(css(".remark.mine span")) == ["I'm the host"]

    ann.click(css(".explorers button:nth-child(2)"))
    expect friends.party().plan.explorer_id == some(bo_id)
  })
}

test "whose turn it is on an expedition goes by the person, and not by their name" {
  play(() => {
    friends = ready()
    bo_id = friends.id_of("Bo")
    friends.start_expedition(one_of_each)
    friends.play_descent("Cy", :won(1))
    ann = friends.ann.open_tab(friends.address())
    friends.cy.send(Server.account.change_name("Cyrus"))
    friends.bo.send(Server.account.change_name("Cy"))
    wait(1s)
    expect ann.has_text(css(".legs li:nth-child(1)"), "Cyrus explored")
    expect ann.count(css(".legs .earned")) == 2

    reason = "Cyrus explored the last leg, so it's someone else's turn."
    expect ann.is_visible(reason) and ann.is_disabled("Begin leg 2")
    expect friends.begin() fails e and e.message == reason
    ann.click("Cy explores")
    ann.click("Begin leg 2")
    expect not friends.is_in_camp() and friends.party().plan.explorer_id == some(bo_id)
  })
}

test "someone who has left a party keeps their old name in its talk" {
  play(() => {
    friends = gather()
    friends.bo.send(Server.talk.say(friends.party_id, "Goodbye"))
    friends.bo.send(Server.roster.leave(friends.party_id))
    friends.bo.send(Server.account.change_name("Bodhi"))
    expect friends.ann.open_tab(friends.address()).texts(css(".remark > *")) == ["Bo", "Goodbye"]
  })
}

test "someone who was removed can't write in the party with a new name, even after a restart" {
  play(() => {
    friends = set_off()
    id = friends.party_id
    voles = friends.bo.send(Server.parties.start("Voles"))
    friends.bo.send(Server.talk.say(id, "hi"))
    friends.bo.send(Server.talk.say(voles, "hello"))
    friends.bo.send(Server.underground.call_off(id, 1))
    friends.ann.send(Server.roster.remove(id, friends.id_of("Bo")))
    friends.bo.send(Server.account.change_name("Ann is a cheat"))
    for _ in 0..2 {
      ann = friends.ann.open_tab(friends.address())
      expect ann.texts(css(".remark > *")) == ["Bo", "hi"]
      ann.click("Descent 1")
      expect ann.texts(css("h1")) == ["Bo called it off."]
      expect ann.is_visible("Cy explored, with Ann and Bo on the rope.")

      bo = friends.bo.open_tab("/parties/{voles}")
      expect name_at_top(bo) == "Ann is a cheat"
      expect bo.texts(css(".member-name, .remark small")) == ["Ann is a cheat", "Ann is a cheat"]
      kill()
      start([])
    }
  })
}

// Who explored leg 1, as camp, the logbook and the report have it.
fn first_explorer(camp: BrowserTab, report: BrowserTab) -> List<Text> {
  wait(1s)
  camp.texts(css(".legs li:first-child strong + small, .logbook tbody td:nth-child(3)"))
    + report.texts(css("h1 + p"))
}

fn all_say(name: Str) -> List<Text> {
  ["{name} explored", name, "{name} explored, with Ann and Bo on the rope."]
}

test "a leg's explorer keeps their name while they're away, and brings a new one back" {
  play(() => {
    friends = ready()
    friends.start_expedition(one_of_each)
    friends.play_descent("Cy", :called_off)
    camp = friends.ann.open_tab(friends.address())
    report = friends.ann.open_tab("{friends.address()}/descents/1")
    friends.cy.send(Server.roster.leave(friends.party_id))
    friends.cy.send(Server.account.change_name("Cyrus"))
    expect first_explorer(camp, report) == all_say("Cy")

    friends.let_in(friends.cy)
    expect first_explorer(camp, report) == all_say("Cyrus")
    friends.name_explorer("Cyrus")
    expect friends.begin() fails e
      and e.message == "Cyrus explored the last leg, so it's someone else's turn."

    friends.cy.send(Server.roster.leave(friends.party_id))
    friends.cy.send(Server.account.change_name("Cyril"))
    expect first_explorer(camp, report) == all_say("Cyrus")
  })
}
