// Scenes of the explorer's screen.
import test_tabs { BrowserTab, css }
import server/scenarios { wait }
import ../share/tugs { written }
import ./friends { set_off }
import ./main { play }

with scenarios, test_tabs

// An outline begins at its left end, and its fourth point is its right end.
fn has_rock_at(tab: BrowserTab, depth: Int, x: Int) -> Bool {
  stretches: Text = ".level:nth-of-type({depth + 2}) .ledge"
  for i in 1..=tab.count(css(stretches)) {
    outline = tab.attribute(css("{stretches}:nth-child({i})"), "d") else panic("it has an outline")
    xs = outline[1..].split_text(" L").list().filter_map(point => point.cut(' ').0.to_float())
    if xs[0] < F64(x) < xs[3] { return true }
  }

  false
}

test "the explorer's picture has each gap and hazard in reach, all the way down" {
  play(() => {
    friends = set_off()
    tab = friends.cy.open_tab(friends.address())
    var kinds_seen = Set<Text>()
    while not friends.is_in_camp() {
      wait(1s)
      seen = friends.explorer_sight()
      (spot, ledge) = (seen.spot, seen.ledges[seen.spot.depth])

      // Lanes are 64 apart, and ledges 130.
      (x, y) = (82 + 64 * spot.lane, 130 + 130 * spot.depth)
      expect tab.attribute(css(".explorer"), "transform") == some("translate({x} {y})")
      expect tab.count(css(".gap")) == seen.ledges.sum(it => it.gaps.size)
      for lane in ledge.gaps {
        expect tab.count(css(".gap[d^='M{74 + 64 * lane} {y + 46} ']")) == 1
      }

      for lane in 0..5 {
        expect has_rock_at(tab, spot.depth, 82 + 64 * lane) != ledge.gaps.has(lane)
      }

      has_gap_to_left = not ledge.gaps.has(spot.lane) and ledge.gaps.any(lane => lane < spot.lane)
      expect tab.has_text(css(".way-down"), "right below you") == ledge.gaps.has(spot.lane)
      expect tab.has_text(css(".way-down"), "to the left") == has_gap_to_left

      has_bats = spot.is_new and ledge.hazard == some(:bats)
      bats_ahead = seen.ledges[spot.depth + 1..].count(it => it.hazard == some(:bats))
      expect tab.count(css(".bats")) == bats_ahead + Int(has_bats)
      expect tab.count(css(".loose-rock"))
        == seen.ledges.count(it => it.hazard == some(:loose_rock))
      expect tab.is_visible("Bats! Anything but a hold is a bump this turn.") == has_bats
      expect tab.is_visible("Loose rock! Holding here is a bump.")
        == (ledge.hazard == some(:loose_rock))
      for warning in tab.texts(css(".alert")) { kinds_seen.add(warning) }
      friends.play_turn(friends.safe_action())
    }

    expect kinds_seen.size == 2
  })
}

test "the explorer taps out a pattern, mends a slip, sends it and waits" {
  play(() => {
    friends = set_off()
    tab = friends.cy.open_tab(friends.address())
    for button in ["Long", "Short", "Short", "Undo a tug", "Long"] { tab.click(button) }
    expect tab.is_disabled("Tug the rope")
    tab.click("Long")
    expect tab.is_disabled("Short")
    tab.click("Tug the rope")
    expect friends.explorer_sight().sent == some(written("-.--"))
    expect tab.is_visible("Waiting for the crew to decide what they felt…")
    expect not tab.is_visible("Tug the rope")
  })
}

test "a pattern can be sent from the keyboard alone, turn after turn" {
  play(() => {
    friends = set_off()
    tab = friends.cy.open_tab(friends.address())
    for _ in 0..2 {
      for key in ["s", "l", "l", "backspace", "s", "l", "l", "enter"] { tab.press(key) }
      expect friends.explorer_sight().sent == some(written(".-.-"))
      friends.take_action(:hold)
      wait(3s)
    }
  })
}

test "a pattern from the code is sent once, whatever the network does" {
  play(() => {
    friends = set_off()
    tab = friends.cy.open_tab(friends.address())
    tab.click("Signal Swing left")
    tab.set_network(each(:lost_request(1), :lost_reply(1), :repeat(5s)))
    tab.click("Tug the rope")
    wait(45s)
    expect friends.explorer_sight().sent == some(written("---."))
    expect tab.count(css("[role=alert]", text: "already")) == 0
  })
}

test "the gauges count ledges, bumps and lamp, and the last turn is told" {
  play(() => {
    friends = set_off()
    tab = friends.cy.open_tab(friends.address())
    expect tab.texts(css(".gauges dd")) == ["0 of 4", "0 of 3", "18 turns"]

    // The first ledge has no hazard, and the wall is two swings away.
    for _ in 0..3 { friends.play_turn(:left) }
    wait(1s)
    expect tab.texts(css(".gauges dd")) == ["0 of 4", "1 of 3", "15 turns"]
    expect tab.texts(css(".last-turn .action-name, .last-turn strong"))
      == ["Swing left", "Bumped the wall"]
    expect tab.count(css(".shaft .bump")) == 1 and tab.count(css(".bumps .lit")) == 1

    for _ in 0..15 { friends.play_turn(:hold) }
    wait(1s)
    expect tab.texts(css(".gauges dd")) == ["0 of 4", "1 of 3", "Out!"]
    expect tab.is_visible("The lamp is out! Every turn is a bump now.")
  })
}
