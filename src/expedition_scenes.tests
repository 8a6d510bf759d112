// Scenes of an expedition, as camp and the logbook show it.
import test_tabs { BrowserTab, css }
import server/scenarios { wait }
import ../share/flips { half_wild, mostly_wild, one_of_each, Waterfall }
import ./friends { Ending, Friends, ready }
import ./luck { rig_lot }
import ./main { play }

with scenarios, test_tabs

// Each leg's cave and explorer, and then its stars if it has ended.
fn legs_on(tab: BrowserTab) -> List<Text> {
  [1, 2, 3].map(number => {
    leg: Text = ".legs li:nth-child({number})"
    var words = tab.texts(css("{leg} strong, {leg} strong + small"))
    if tab.count(css("{leg} .stars")) == 1 { words.push("{tab.count(css("{leg} .earned"))}") }
    words.join(": ")
  })
}

test "the host starts an expedition, and everyone sees its first leg in place of the caves" {
  play(() => {
    friends = ready()
    tabs = [friends.ann, friends.bo, friends.cy].map(friend => friend.open_tab(friends.address()))
    (ann, bo) = (tabs[0], tabs[1])
    ann.click("The Maelstrom")
    expect not bo.is_visible("Start an expedition") and bo.count(css(".best")) == 0
    ann.click("Start an expedition")
    wait(1s)
    for tab in tabs {
      expect tab.is_visible("Expedition: leg 1 of 3") and tab.is_visible("0 of 9 stars so far")
      expect legs_on(tab) == [
        "Dripstone Pot: Up next, with Cy exploring",
        "Thunder Well: Still to come",
        "The Maelstrom: Still to come",
      ]

      expect tab.texts(css(".caves strong")) == ["Dripstone Pot"]
      expect tab.texts(css(".streams strong")) == ann.texts(css(".streams strong"))
      expect tab.count(css(".stream.wild")) == 1 and tab.count(css(".stream.steady")) == 1
    }

    expect ann.is_disabled(css(".caves button")) and not ann.is_visible("Start an expedition")
    expect not bo.is_visible("Abandon the expedition")
    ann.click("Begin leg 1")
    wait(1s)
    expect bo.texts(css("h1")) == ["Leg 1: Dripstone Pot"]
  })
}

test "camp keeps the score, and says whose turn it isn't" {
  play(() => {
    friends = ready()
    friends.start_expedition(one_of_each)
    friends.play_descent("Cy", :won(1))
    (ann, bo) = (friends.ann.open_tab(friends.address()), friends.bo.open_tab(friends.address()))
    expect bo.is_visible("Expedition: leg 2 of 3") and bo.is_visible("2 of 9 stars so far")
    expect legs_on(bo)
      == ["Dripstone Pot: Cy explored: 2", "Thunder Well: Up next", "The Maelstrom: Still to come"]
    for tab in [ann, bo] {
      expect tab.is_visible("Cy explored the last leg, so it's someone else's turn.")
    }

    expect ann.is_disabled("Begin leg 2")
    ann.click("Bo explores")
    expect not ann.is_disabled("Begin leg 2")
  })
}

test "the host is asked before abandoning an expedition, and then chooses the cave again" {
  play(() => {
    friends = ready()
    friends.start_expedition(one_of_each)
    tab = friends.ann.open_tab(friends.address())
    tab.click("Abandon the expedition")
    tab.click("Keep going")
    expect friends.party().leg is not none
    tab.click("Abandon the expedition")
    tab.click("Abandon it")
    expect tab.count(css(".legs, .streams, .best")) == 0
    tab.click("Thunder Well")
    expect friends.party().plan.cave == :thunder
  })
}

test "a host who was asked about one expedition doesn't abandon the next" {
  play(() => {
    friends = ready()
    friends.start_expedition(one_of_each)
    tab = friends.ann.open_tab(friends.address())
    tab.click("Abandon the expedition")
    tab.set_network(:offline)
    friends.abandon()
    friends.start_expedition(one_of_each)
    tab.set_network(:ok)
    wait(1m)
    tab.click("Abandon it")
    expect tab.has_text(css("body"), "nothing was abandoned") and friends.leg().expedition == 2
  })
}

test "a leg doesn't begin if another tab drew a new waterfall while the press was on its way" {
  play(() => {
    friends = ready()
    friends.start_expedition(one_of_each)
    tab = friends.ann.open_tab(friends.address())
    tab.set_network(:late_request(2s))
    tab.click("Begin leg 1")
    friends.abandon()
    friends.start_expedition([:wild, :steady, :clips, :clips])
    wait(3s)
    expect tab.has_text(css("body"), "The plan has just changed.") and friends.is_in_camp()
  })
}

fn play_expedition(friends: Friends, endings: [Ending; 3]) {
  friends.start_expedition(one_of_each)
  for i, explorer in ["Cy", "Bo", "Cy"] { friends.play_descent(explorer, endings[i]) }
}

test "everyone sees the ending, which stays until the next descent or expedition" {
  set_time_limit(2m)
  play(() => {
    friends = ready()
    play_expedition(friends, [:won(1), :called_off, :won(0)])
    tabs = [friends.ann, friends.bo, friends.cy].map(friend => friend.open_tab(friends.address()))
    for i, tab in tabs {
      expect tab.texts(css(".ending p")) == [
        "Expedition finished",
        "5 of 9 stars",
        "That's the party's first finish, and now the score to beat.",
      ]

      expect tab.count(css(".ending .earned")) == 5 and tab.is_visible("Party best: 5 of 9")
      expect legs_on(tab) == [
        "Dripstone Pot: Cy explored: 2",
        "Thunder Well: Bo explored: 0",
        "The Maelstrom: Cy explored: 3",
      ]

      tab.click("Report on leg {i + 1}")
      expect tab.address() == "{friends.address()}/descents/{i + 1}"
    }

    tab = tabs[0]
    tab.click("Back to camp")
    for button in ["Thunder Well", "Bo explores"] { tab.click(button) }
    expect tab.is_visible("5 of 9 stars")
    if each(true, false) {
      friends.start_expedition(one_of_each)
      friends.abandon()
    } else {
      friends.play_descent("Cy", :called_off)
    }

    tab.visit(friends.address())
    wait(1s)
    expect tab.count(css(".ending, .legs")) == 0 and tab.is_visible("Party best: 5 of 9")
  })
}

fn standing(friends: Friends) -> List<Text> {
  tab = friends.bo.open_tab(friends.address())
  words = tab.texts(css(".best, .final, .standing"))
  tab.close()
  words
}

test "an ending says whether it beat the party's best" {
  set_time_limit(2m)
  play(() => {
    friends = ready()
    play_expedition(friends, [:called_off, :called_off, :called_off])
    expect standing(friends) == [
      "Party best: 0 of 9",
      "0 of 9 stars",
      "That's the party's first finish, and now the score to beat.",
    ]
    play_expedition(friends, [:won(1), :called_off, :won(0)])
    expect standing(friends)
      == ["Party best: 5 of 9", "5 of 9 stars", "A new best! That beats the party's 0."]
    play_expedition(friends, [:won(0), :lost_at_the_bottom, :won(1)])
    expect standing(friends) == [
      "Party best: 5 of 9",
      "5 of 9 stars",
      "That equals the party's best, but doesn't beat it.",
    ]
    play_expedition(friends, [:won(0), :won(1), :won(2)])
    expect standing(friends)
      == ["Party best: 6 of 9", "6 of 9 stars", "A new best! That beats the party's 5."]
    play_expedition(friends, [:won(2), :called_off, :called_off])
    expect standing(friends)
      == ["Party best: 6 of 9", "1 of 9 stars", "That doesn't beat the party's best of 6."]
  })
}

test "the logbook marks each leg, even of an abandoned expedition, and its report has its waterfall and stars" {
  set_time_limit(2m)
  play(() => {
    friends = ready()
    drawn: [Waterfall] = [
      one_of_each,
      half_wild,
      mostly_wild,
      [:wild, :steady, :clips, :clips],
      [:wild, :wild, :clips, :clips],
    ]

    friends.start_expedition(drawn[0])
    rig_lot(:second, drawn[1])
    friends.play_descent("Cy", :won(1))
    rig_lot(:third, drawn[2])
    friends.play_descent("Bo", :called_off)
    friends.play_descent("Cy", :won(0))
    friends.start_expedition(drawn[3])
    rig_lot(:second, drawn[4])
    for explorer in ["Cy", "Bo"] { friends.play_descent(explorer, :won(0)) }
    friends.abandon()
    friends.play_descent("Cy", :won(0))

    tab = friends.bo.open_tab(friends.address())
    expect tab.is_visible("Party best: 5 of 9")
    expect tab.texts(css(".logbook tbody td:nth-child(2)")) == [
      "Dripstone Pot",
      "Thunder Well Leg 2", "Dripstone Pot Leg 1",
      "The Maelstrom Leg 3", "Thunder Well Leg 2", "Dripstone Pot Leg 1",
    ]

    for i, stars in ["2 stars", "0 stars", "3 stars", "3 stars", "3 stars"] {
      tab.visit("{friends.address()}/descents/{i + 1}")
      expect tab.attribute(css(".stats .stars"), "aria-label") == some(stars)
      expect tab.texts(css(".streams strong")).map(title => title[7..].lower_ascii())
        == drawn[i].map(it => Text(it.name))
    }

    expect tab.is_visible("Descent 5 · Leg 2 of 3 · Thunder Well")
    tab.visit("{friends.address()}/descents/6")
    expect tab.is_visible("Descent 6 · Dripstone Pot") and tab.count(css(".stars, .streams")) == 0
  })
}

test "whoever calls off a leg is warned that it can't be played again" {
  play(() => {
    friends = ready()
    friends.start_expedition(one_of_each)
    friends.begin()
    tab = friends.cy.open_tab(friends.address())
    tab.click("Call off the descent")
    expect tab.has_text(css("dialog"), "This leg will earn no stars, and can't be played again.")
    tab.click("Call it off")
    wait(1s)
    tab.click("Back to camp")
    expect tab.is_visible("Expedition: leg 2 of 3")
  })
}
