// Scenes of the first screen, and of what every screen shares.
import test_tabs { css, open_tab }
import server/scenarios
import ./friends { set_off }
import ./main { play }
import ./parties

with scenarios, test_tabs

test "a visitor is told how to play, and whether they've been invited" {
  play(() => {
    invited = "You've been invited to a party. Sign in or create an account to join it."
    tab = open_tab("/")
    expect tab.is_visible("Invent a code") and not tab.is_visible(invited)
    tab.visit("/join/K7QM-2X9D")
    expect tab.is_visible(invited)
  })
}

test "the rules can be read in the middle of a descent" {
  play(() => {
    friends = set_off()
    tab = friends.cy.open_tab(friends.address())
    tab.click("How to play")
    expect tab.is_visible("Bump fewer than three times")
    tab.click("Got it")
    expect not tab.is_visible("Bump fewer than three times")
  })
}

test "the rules explain expeditions, and each way that a waterfall can treat a tug" {
  play(() => {
    tab = open_tab("/")
    expect tab.is_visible("Go on an expedition") and tab.count(css(".expeditions .stream")) == 4
    expect tab.has_text(css(".expeditions"), "earns 3 stars less its bumps")
  })
}

test "a party's card says whether it's underground" {
  play(() => {
    friends = set_off()
    _ = friends.bo.send(Server.parties.start("Bats"))
    tab = friends.bo.open_tab("/")
    expect tab.texts(css(".parties h3, .parties .badge, .parties p"))
      == ["Bats", "Bo", "In camp", "Moles", "Ann, Bo and Cy", "Underground now"]
  })
}

test "pressing things at random breaks no screen" {
  set_time_limit(2m)
  play(() => {
    friends = set_off()
    friends.play_turn(:left)
    (tester, is_signalled) = each((friends.cy, false), (friends.ann, true))
    if is_signalled { friends.signal(:hold) }
    tester.open_tab(friends.address()).run_random_steps(60)
  })
}
