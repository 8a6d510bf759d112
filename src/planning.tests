import tasks
import test_tabs { css }
import server/scenarios { becomes_true, wait }
import ../share/code { careless_code, Code, code_of, sturdy_code }
import ../share/tugs { written }
import ./account { joined }
import ./friends { gather, ready }
import ./main { play }
import ./roster

with scenarios

test "two friends work on the code, and each sees the other's tugs" with test_tabs {
  play(() => {
    friends = gather()
    (bo, cy) = (friends.bo.open_tab(friends.address()), friends.cy.open_tab(friends.address()))
    bo.click("Hold, tug 2: short")
    cy.click("Swing left, tug 4: short")
    expect becomes_true(1s, () => cy.is_visible("Hold, tug 2: long"))
    expect becomes_true(1s, () => bo.is_visible("Swing left, tug 4: long"))
    expect friends.party().plan.code == Code { hold: written(".-.."), left: written("...-") }

    cy.click("Hold, tug 2: long")
    expect friends.party().plan.code == Code { left: written("...-") }
  })
}

test "tugs of one pattern that are set at the same moment are all kept" {
  play(() => {
    friends = gather()
    people = [copy friends.ann, copy friends.bo, copy friends.cy]
    _ = tasks.map_index(3, i => {
      people[i].post_call(Server.planning.set_tug(friends.party_id, :right, i, :long))
    })

    expect friends.party().plan.code.right == written("---.")
  })
}

test "a tug shows at once, and goes back if it can't be saved" with test_tabs {
  play(() => {
    friends = gather()
    tab = friends.bo.open_tab(friends.address())
    tab.set_network(:offline)
    tab.click("Lower, tug 1: short")
    expect tab.is_visible("Lower, tug 1: long")
    wait(1m)
    expect tab.is_visible("Lower, tug 1: short")
    expect tab.has_text(css("body"), "The server can't be reached")
  })
}

test "a stranger can't change the code" {
  play(() => {
    change = Server.planning.set_tug(gather().party_id, :hold, 0, :long)
    expect joined("Mal").send(change) fails e and e.kind is :not_found
  })
}

test "the forecast says what the waterfall would do to the code" with test_tabs {
  play(() => {
    friends = gather()
    tab = friends.bo.open_tab(friends.address())
    expect tab.is_visible("Give each action a pattern of its own, and see how the code holds up.")

    friends.agree_on(careless_code())
    wait(1s)

    // Lower and Swing left meet at "..-.", and each is one flip from Hold.
    expect tab.texts(css(".damages .count")) == ["10", "2", "4"]
    expect tab.has_text(css(".verdict"), "the crew can be fooled")
    tab.click("Every pattern that could arrive")
    expect tab.texts(css(".map small"))[..4] == [
      "Lower, or Hold garbled",
      "Hold, or Lower garbled, or Swing left garbled",
      "Swing left, or Hold garbled",
      "Lower garbled, or Swing left garbled",
    ]

    friends.agree_on(sturdy_code())
    wait(1s)
    expect tab.texts(css(".damages .count")) == ["8", "8", "0"]
    expect tab.has_text(css(".verdict"), "no such code leaves less to guess")
    expect tab.count(css(".map .exact")) == 4 and tab.count(css(".map .doubtful")) == 4
  })
}

test "the map reads Nothing for just the pattern that can't arrive" with test_tabs {
  play(() => {
    friends = ready()
    friends.agree_on(code_of(["....", "...-", "..--", "---."]))
    tab = friends.bo.open_tab(friends.address())
    tab.click("Every pattern that could arrive")
    expect tab.texts(css(".map [aria-label='long long short long'] ~ small")) == ["Nothing"]
    expect tab.texts(css(".map small")).count(reading => reading == "Nothing") == 1
  })
}

test "the host names the explorer and chooses the cave, while the others watch" with test_tabs {
  play(() => {
    friends = gather()
    (ann, bo) = (friends.ann.open_tab(friends.address()), friends.bo.open_tab(friends.address()))
    ann.click("Cy explores")
    ann.click("Thunder Well")
    wait(1s)
    expect bo.texts(css("[aria-pressed=true] strong")) == ["Cy", "Thunder Well"]
    expect bo.texts(css(".explorers small")) == ["Rope crew", "Rope crew", "Explorer"]
    expect bo.texts(css(".member-name + small")) == ["host", "you", "explorer"]
    expect bo.is_disabled("Bo explores") and bo.is_disabled("The Maelstrom")
  })
}

test "nobody else can, and the explorer has to be in the party" {
  play(() => {
    friends = gather()
    name_cy = Server.planning.name_explorer(friends.party_id, friends.id_of("Cy"))
    for call in [copy name_cy, Server.planning.choose_cave(friends.party_id, :thunder)] {
      expect friends.bo.send(call) fails e and e.message == "Only the host can do that."
    }

    friends.ann.send(name_cy)
    friends.cy.send(Server.roster.leave(friends.party_id))
    expect friends.party().plan.explorer_id is none
    expect friends.ann.send(name_cy) fails e and e.message == "They aren't in the party any more."
  })
}

test "camp is ready until its explorer is removed" with test_tabs {
  play(() => {
    friends = ready()
    (ann, bo) = (friends.ann.open_tab(friends.address()), friends.bo.open_tab(friends.address()))
    expect ann.is_visible("This locks the code.") and not ann.is_disabled("Begin the descent")
    expect bo.is_visible("Everything is ready. The code locks when the host begins.")

    ann.click("Remove Cy")
    ann.click("Remove")
    wait(1s)
    for tab in [ann, bo] {
      expect tab.is_visible("Nobody has been named as the explorer yet.")
    }

    expect ann.is_disabled("Begin the descent")
  })
}
