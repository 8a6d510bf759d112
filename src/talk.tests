import test_tabs { css }
import server/scenarios { becomes_true }
import ./account { joined }
import ./friends { gather, set_off }
import ./main { play }
import ./underground

with scenarios

test "friends talk in camp" with test_tabs {
  play(() => {
    friends = gather()
    (bo, cy) = (friends.bo.open_tab(friends.address()), friends.cy.open_tab(friends.address()))
    for (tab, words) in [(bo, "When in doubt, hold?"), (cy, "Not under loose rock!")] {
      tab.type("Message", words)
      tab.click("Say it")
      expect tab.value("Message") == ""
    }

    expect becomes_true(1s, () => bo.texts(css(".remark small")) == ["Bo", "Cy"])
    expect bo.texts(css(".mine span")) == ["When in doubt, hold?"]
    expect cy.texts(css(".mine span")) == ["Not under loose rock!"]
    bo.type("Message", " ")
    bo.click("Say it")
    expect bo.is_visible("Write a message of up to 300 characters.")
  })
}

test "the explorer is out of earshot until the descent ends" with test_tabs {
  play(() => {
    friends = set_off()
    (bo, cy) = (friends.bo.open_tab(friends.address()), friends.cy.open_tab(friends.address()))
    bo.type("Message", "What on earth was that?")
    bo.click("Say it")
    expect not cy.is_visible("Message")

    listen = Server.talk.list(friends.party_id)
    too_far = "You're too far down to hear or be heard. Use the rope."
    expect friends.cy.send(listen) fails e and e.message == too_far
    expect friends.cy.send(Server.talk.say(friends.party_id, "Go left!")) fails e
      and e.message == too_far

    friends.cy.send(Server.underground.call_off(friends.party_id, 1))
    expect friends.cy.send(listen).map(remark => remark.words) == ["What on earth was that?"]
  })
}

test "a stranger can't listen or speak" {
  play(() => {
    (id, mal) = (gather().party_id, joined("Mal"))
    expect mal.send(Server.talk.list(id)) fails e and e.kind is :not_found
    expect mal.send(Server.talk.say(id, "Hello")) fails e and e.kind is :not_found
  })
}

test "the talk keeps its latest 100 messages" {
  play(() => {
    friends = gather()
    for number in 1..=102 {
      friends.bo.send(Server.talk.say(friends.party_id, "{number}"))
    }

    remarks = friends.ann.send(Server.talk.list(friends.party_id))
    expect remarks.size == 100 and remarks[0].words == "3" and remarks[99].words == "102"
  })
}
