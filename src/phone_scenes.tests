// Scenes in which each screen has to fit a phone.
import test_tabs { css }
import server/scenarios { wait }
import ../share/flips { one_of_each }
import ./account { joined }
import ./friends { form_party, gather, ready }
import ./main { play }
import ./talk
import ./underground

with scenarios, test_tabs

test "every screen fits a phone, and a descent starts at the top of the page" {
  set_time_limit(2m)
  play(() => {
    friends = ready()
    tabs = [friends.ann, friends.cy].map(friend => friend.open_tab(friends.address()))
    for tab in tabs { tab.resize(360, 740) }
    expect not tabs[0].overflows_horizontally(css("html"))
    tabs[0].click("Begin the descent")
    friends.play_turn(:hold)
    wait(2s)
    expect tabs[0].bounding_box(css(".gauges")).y > 0.0
    for tab in tabs { expect not tab.overflows_horizontally(css("html")) }

    friends.ann.send(Server.underground.call_off(friends.party_id, 1))
    wait(2s)
    expect not tabs[0].overflows_horizontally(css("html"))
    tabs[0].visit("/")
    expect not tabs[0].overflows_horizontally(css("html"))
  })
}

test "an explorer's long name doesn't push the crew's screen off a phone" {
  play(() => {
    (friends, name) = (gather(), "WOLFESCHLEGELSTEINHAUSENBERGERDORFF_1904")
    friends.let_in(joined(name))
    friends.plan_for(name)
    friends.begin()
    tab = friends.bo.open_tab(friends.address())
    tab.resize(360, 740)
    expect not tab.overflows_horizontally(css("html"))
  })
}

fn widest(initial: Str) -> Text { initial + "W".repeat(39) }

test "every screen fits a phone with the widest names and words that are allowed" {
  set_time_limit(2m)
  play(() => {
    friends =
      form_party("W".repeat(40), joined(widest("A")), joined(widest("B")), joined(widest("C")))
    friends.plan_for(widest("C"))
    friends.begin()
    friends.bo.send(Server.underground.call_off(friends.party_id, 1))
    friends.bo.send(Server.talk.say(friends.party_id, "W".repeat(300)))

    tab = friends.ann.open_tab("/")
    tab.resize(360, 740)
    var too_wide = List<Text>()
    camp = friends.address()
    for address in [
      "/",
      "/account",
      "/join/{friends.party().invitation}",
      "{camp}/descents/1",
      camp,
    ] {
      tab.visit(address)
      if tab.overflows_horizontally(css("html")) { too_wide.push(address) }
    }

    friends.begin()
    wait(2s)
    if tab.overflows_horizontally(css("html")) { too_wide.push("the crew's screen") }

    refused = friends.cy.open_tab("/account")
    refused.resize(360, 740)
    refused.type("Name", "Cyrus")
    refused.click("Change name")
    expect refused.has_text(css(".field-error"), "W".repeat(40))
    if refused.overflows_horizontally(css("html")) { too_wide.push("a refused name") }
    expect too_wide == []
  })
}

test "an expedition fits a phone with the widest names, from its first leg to its ending" {
  set_time_limit(2m)
  play(() => {
    (friends, names) = (ready(), ["D", "E"].map(widest))
    explorers = names.map(name => joined(name))
    for newcomer in explorers { friends.let_in(newcomer) }
    friends.start_expedition(one_of_each)
    tabs = [friends.ann, explorers[0]].map(friend => friend.open_tab(friends.address()))
    for tab in tabs { tab.resize(360, 740) }
    for step in [
      "first", "begin", "call off", "camp", "other", "begin", "call off", "first", "begin",
      "call off", "camp",
    ] {
      match step {
        "begin" => friends.begin()
        "call off" => friends.call_off()
        "camp" => for tab in tabs { tab.visit(friends.address()) }
        else => friends.name_explorer(names[Int(step == "other")])
      }

      wait(2s)
      for tab in tabs { expect not tab.overflows_horizontally(css("html")) }
    }

    expect tabs[0].is_visible("Expedition finished")
  })
}
