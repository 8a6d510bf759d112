import test_tabs { css }
import server/scenarios { wait }
import ../share/code { sturdy_code }
import ../share/tugs { written }
import ./account { joined }
import ./descent { straight_down }
import ./friends { Friends, set_off }
import ./luck { calm, flipping }
import ./main { play }
import ./picks { Pick }
import ./planning
import ./roster
import ./underground

test "a report counts the garbled signals, and those that were still understood" {
  var played = straight_down()
  for (marks, surge, choice) in [
    ("....", calm, Action.lower),
    ("....", flipping(1), Action.lower),
    (".---", flipping(1), Action.lower),
    ("----", flipping(1), Action.hold),
    ("-..-", calm, Action.hold),
    (".---", calm, Action.lower),
  ] {
    played.send(written(marks), surge, Moment.epoch())
    played.pick(Pick { member_id: "bo", choice }, 1)
  }

  entry = Entry {
    descent: played,
    code: sturdy_code(),
    explorer_id: "cy",
    crew_ids: [],
    ended: Moment.epoch(),
  }

  reported = report_on(State {}, "moles", entry)
  expect (reported.garbled, reported.understood) == (3, 1)
  expect reported.turns[2].meant == some(:hold) and reported.turns[3].meant is none
}

test "the logbook lists a win, a loss and one that was called off" with scenarios, test_tabs {
  play(() => {
    friends = set_off()
    _ = friends.play_to_the_bottom()
    friends.ann.send(Server.planning.choose_cave(friends.party_id, :thunder))
    friends.begin()
    friends.lose_at_the_top()
    friends.plan_for("Bo")
    friends.begin()
    friends.cy.send(Server.underground.call_off(friends.party_id, 3))

    tab = friends.cy.open_tab(friends.address())
    expect tab.is_visible("You've reached the bottom in 1 of 3 descents.")
    expect tab.texts(css(".logbook tbody td:not(:last-child)")) == [
      "Descent 3", "Thunder Well", "Bo", "Called off", "0",
      "Descent 2", "Thunder Well", "Cy", "Three bumps", "3",
      "Descent 1", "Dripstone Pot", "Cy", "Reached the bottom", "0",
    ]
  })
}

// The party wins its first descent, and calls off the rest until it has made `count`.
fn after_one_win(count: Int) -> Friends {
  friends = set_off()
  _ = friends.play_to_the_bottom()
  for number in 2..=count {
    wait(1m)
    friends.begin()
    friends.cy.send(Server.underground.call_off(friends.party_id, number))
  }

  friends
}

test "a tally that leaves out older descents says so" with scenarios, test_tabs {
  play(() => {
    friends = after_one_win(201)
    expect friends.cy.open_tab(friends.address()).texts(css(".logbook hgroup p"))
      == ["You've reached the bottom in 0 of your latest 200 descents."]
  })
}

test "the tally is true of the descents that it says it covers" with scenarios, test_tabs {
  set_time_limit(2m)
  count = each(1, 199, 200, 230)
  play(() => {
    friends = after_one_win(count)
    tally = friends.cy.open_tab(friends.address()).texts(css(".logbook hgroup p"))[0]
    [wins, covered] =
      tally.split(' ').list().filter_map(word => word.to_int()) else panic("it has two figures")
    expect tally.contains("latest") == (covered != count)
    expect wins == Int(covered == count)
  })
}

test "a report is refused until the descent ends, and then only the party can read it"
    with scenarios {
  play(() => {
    friends = set_off()
    (read, mal) = (Server.logbook.report(friends.party_id, 1), joined("Mal"))
    expect friends.bo.send(read) fails e and e.message == "That descent isn't in the logbook."
    in_lamplight = friends.explorer_sight().ledges
    friends.lose_at_the_top()
    expect friends.bo.send(read).shaft[..3] == in_lamplight
    expect mal.send(read) fails e and e.kind is :not_found
    expect mal.send(Server.logbook.list(friends.party_id)) fails e and e.kind is :not_found
  })
}

test "a report keeps the code that was used, and the name of someone who has left" with scenarios {
  play(() => {
    friends = set_off()
    friends.lose_at_the_top()
    friends.agree_on(Code {})
    friends.cy.send(Server.roster.leave(friends.party_id))
    reported = friends.bo.send(Server.logbook.report(friends.party_id, 1))
    expect reported.code == sturdy_code() and reported.summary.explorer == "Cy"
  })
}
