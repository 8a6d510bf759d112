// Scenes of an expedition, as camp and the logbook show it.
import test_tabs { BrowserTab, css }
import server/scenarios { wait }
import ../share/flips { one_of_each }
import ./friends { ready }
import ./legs { play_leg }
import ./main { play }

with scenarios, test_tabs

// Each leg's cave and explorer, and then its stars if it has ended.
fn legs_on(tab: BrowserTab) -> List<Text> {
  [1, 2, 3].map(number => {
    leg: Text = ".legs li:nth-child({number})"
    var words = tab.texts(css("{leg} strong, {leg} strong + small"))
    if tab.count(css("{leg} .stars")) == 1 { words.push("{tab.count(css("{leg} .earned"))}") }
    words.join(": ")
  })
}

test "the host starts an expedition, and everyone sees its first leg in place of the caves" {
  play(() => {
    friends = ready()
    tabs = [friends.ann, friends.bo, friends.cy].map(friend => friend.open_tab(friends.address()))
    (ann, bo) = (tabs[0], tabs[1])
    ann.click("The Maelstrom")
    expect not bo.is_visible("Start an expedition") and bo.count(css(".best")) == 0
    ann.click("Start an expedition")
    wait(1s)
    for tab in tabs {
      expect tab.is_visible("Expedition: leg 1 of 3") and tab.is_visible("0 of 9 stars so far")
      expect legs_on(tab) == [
        "Dripstone Pot: Up next, with Cy exploring",
        "Thunder Well: Still to come",
        "The Maelstrom: Still to come",
      ]

      expect tab.texts(css(".caves strong")) == ["Dripstone Pot"]
      expect tab.texts(css(".waterfall strong")) == ann.texts(css(".waterfall strong"))
      expect tab.count(css(".stream.wild")) == 1 and tab.count(css(".stream.steady")) == 1
    }

    expect ann.is_disabled(css(".caves button")) and not ann.is_visible("Start an expedition")
    expect not bo.is_visible("Abandon the expedition")
    ann.click("Begin leg 1")
    wait(1s)
    expect bo.texts(css("h1")) == ["Dripstone Pot"]
  })
}

test "camp keeps the score, and says whose turn it isn't" {
  play(() => {
    friends = ready()
    friends.start_expedition(one_of_each)
    play_leg(friends, "Cy", :won(1))
    (ann, bo) = (friends.ann.open_tab(friends.address()), friends.bo.open_tab(friends.address()))
    expect bo.is_visible("Expedition: leg 2 of 3") and bo.is_visible("2 of 9 stars so far")
    expect legs_on(bo)
      == ["Dripstone Pot: Cy explored: 2", "Thunder Well: Up next", "The Maelstrom: Still to come"]
    for tab in [ann, bo] {
      expect tab.is_visible("Cy explored the last leg, so it's someone else's turn.")
    }

    expect ann.is_disabled("Begin leg 2")
    ann.click("Bo explores")
    expect not ann.is_disabled("Begin leg 2")
  })
}

test "the host is asked before abandoning an expedition, and then chooses the cave again" {
  play(() => {
    friends = ready()
    friends.start_expedition(one_of_each)
    tab = friends.ann.open_tab(friends.address())
    tab.click("Abandon the expedition")
    tab.click("Keep going")
    expect friends.party().leg is not none
    tab.click("Abandon the expedition")
    tab.click("Abandon it")
    expect tab.count(css(".legs, .waterfall, .best")) == 0
    tab.click("Thunder Well")
    expect friends.party().plan.cave == :thunder
  })
}

test "a host who was asked about one expedition doesn't abandon the next" {
  play(() => {
    friends = ready()
    friends.start_expedition(one_of_each)
    tab = friends.ann.open_tab(friends.address())
    tab.click("Abandon the expedition")
    tab.set_network(:offline)
    friends.abandon()
    friends.start_expedition(one_of_each)
    tab.set_network(:ok)
    wait(1m)
    tab.click("Abandon it")
    expect tab.has_text(css("body"), "nothing was abandoned") and friends.leg().expedition == 2
  })
}

test "a leg doesn't begin if another tab drew a new waterfall while the press was on its way" {
  play(() => {
    friends = ready()
    friends.start_expedition(one_of_each)
    tab = friends.ann.open_tab(friends.address())
    tab.set_network(:late_request(2s))
    tab.click("Begin leg 1")
    friends.abandon()
    friends.start_expedition([:wild, :steady, :clips, :clips])
    wait(3s)
    expect tab.has_text(css("body"), "The plan has just changed.") and friends.is_in_camp()
  })
}
