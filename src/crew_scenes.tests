// Scenes of the crew's screen.
import test_tabs { css }
import server/scenarios { becomes_true, wait }
import ../share/tugs { spoken }
import ./account { joined }
import ./friends { ready, set_off }
import ./main { play }
import ./roster

with scenarios, test_tabs

test "when the host begins, everyone is taken to their end of the rope" {
  play(() => {
    friends = ready()
    (ann, cy) = (friends.ann.open_tab(friends.address()), friends.cy.open_tab(friends.address()))
    expect not cy.is_visible("Begin the descent")
    ann.click("Begin the descent")
    expect becomes_true(1s, () => cy.is_visible("You're the explorer"))
    expect ann.is_visible("Waiting for Cy to tug…") and ann.is_disabled("Pick Lower")
    expect cy.count(css(".shaft")) == 1 and ann.count(css(".shaft")) == 0
    expect ann.count(css(".hauler")) == 2
  })
}

test "the crew is shown what arrived, and how far it is from each pattern of the code" {
  set_time_limit(2m)
  play(() => {
    friends = set_off()
    tab = friends.bo.open_tab(friends.address())
    var garbled = 0
    for _ in 0..16 {
      friends.signal(:hold)
      heard = friends.crew_sight().heard else panic("it was just sent")
      expect becomes_true(500ms, () => tab.count(css(".arriving")) == 1)
      expect tab.attribute(css(".arriving"), "aria-label") == some(spoken(heard))

      // These are Hold, which is ".---", and each way that it can be garbled.
      tugs_off = match spoken(heard) {
        "short long long long" => [3, 0, 2, 3]
        "long long long long" => [4, 1, 1, 2]
        "short short long long" => [2, 1, 3, 2]
        "short long short long" => [2, 1, 3, 2]
        else => [2, 1, 1, 4]
      }

      words = ["Exact match", "1 tug off", "2 tugs off", "3 tugs off", "4 tugs off"]
      expect tab.texts(css(".likeness")) == tugs_off.map(count => Text(words[count]))
      expect tab.count(css(".options .differs")) == tugs_off.sum()
      expect tab.has_text(css(".arrival"), "isn't in your code") == (tugs_off[1] == 1)
      expect tab.is_visible("That's your pattern for Hold.") == (tugs_off[1] == 0)
      garbled += tugs_off[1]
      friends.take_action(:hold)
      wait(1s)
      expect tab.attribute(css(".history li:first-child .marks"), "aria-label")
        == some(spoken(heard))
    }

    expect 0 < garbled < 16
  })
}

test "two of the crew disagree, see each other's picks, and come round" {
  play(() => {
    friends = set_off()
    friends.signal(:hold)
    (ann, bo) = (friends.ann.open_tab(friends.address()), friends.bo.open_tab(friends.address()))
    expect ann.is_visible("The rope moves when you both agree.")
    ann.click("Pick Hold")
    bo.click("Pick Lower")
    wait(1s)
    expect ann.attribute(css("#about-lower .hands"), "aria-label") == some("Bo")
    expect ann.texts(css(".option[aria-pressed=true] .action-name")) == ["Hold"]
    bo.click("Pick Hold")
    expect becomes_true(1s, () => ann.is_visible("That seemed to go well."))
    expect ann.texts(css(".history .action-name")) == ["Hold"]
  })
}

test "if a friend has wandered off, the other can go ahead after 20 seconds" {
  play(() => {
    friends = set_off()
    tab = friends.bo.open_tab(friends.address())
    friends.signal(:left)
    wait(1s)
    tab.click("Pick Swing left")
    wait(18s)
    expect not tab.is_visible("Swing left without waiting")
    wait(5s)
    tab.click("Swing left without waiting")
    expect friends.explorer_sight().spot.lane == 1
  })
}

test "a crew of one moves the rope alone, and feels a bump without learning its cause" {
  play(() => {
    friends = set_off()
    friends.play_turn(:hold)
    friends.play_turn(:right)
    friends.play_turn(:right)
    friends.signal(:right)
    friends.ann.send(Server.roster.leave(friends.party_id))
    tab = friends.bo.open_tab(friends.address())
    tab.click("Pick Swing right")
    expect tab.is_visible("A thud, and a yelp from below!") and not tab.screen().contains("wall")
    expect tab.texts(css(".history .muted, .history .badge"))
      == ["Turn 4", "Bump", "Turn 3", "Turn 2", "Turn 1"]
  })
}

test "the lamp's last turn is no bump, and the crew is warned that the next will be" {
  play(() => {
    friends = set_off()
    tab = friends.bo.open_tab(friends.address())
    warning = "The lamp is out! Every turn is a bump now."
    for _ in 0..17 { friends.play_turn(:hold) }
    wait(1s)
    expect tab.texts(css(".gauges dd")) == ["0 of 4", "0 of 3", "1 turn"]
    expect not tab.is_visible(warning)

    friends.play_turn(:hold)
    wait(1s)
    expect tab.texts(css(".gauges dd")) == ["0 of 4", "0 of 3", "Out!"]
    expect tab.is_visible(warning) and tab.is_visible("That seemed to go well.")

    friends.play_turn(:hold)
    wait(1s)
    expect tab.texts(css(".gauges dd")) == ["0 of 4", "1 of 3", "Out!"]
    expect tab.is_visible("A thud, and a yelp from below!")
  })
}

test "a pick that's overtaken is explained, and doesn't count for the next signal" {
  play(() => {
    friends = set_off()
    friends.signal(:hold)
    tab = friends.bo.open_tab(friends.address())
    tab.set_network(:late_request(5s))
    tab.click("Pick Lower")
    friends.take_action(:hold)
    friends.signal(:hold)
    wait(6s)
    expect tab.has_text(css("body"), "The rope has already moved, so that was too late.")
    expect friends.crew_sight().picks.is_empty()
  })
}

test "sound is off until it's turned on, and a descent then plays without a hitch" {
  set_time_limit(2m)
  play(() => {
    friends = set_off()
    tab = friends.bo.open_tab(friends.address())
    expect tab.attribute("Sound", "aria-pressed") == some("false")
    tab.click("Sound")
    tab.reload()
    expect tab.attribute("Sound", "aria-pressed") == some("true")
    for _ in 0..3 {
      friends.signal(:left)
      wait(1s)
      expect tab.count(css(".arriving")) == 1
      friends.take_action(:left)
      wait(1s)
      expect tab.count(css(".arriving")) == 0
    }

    expect tab.is_visible("A thud, and a yelp from below!")
  })
}

test "a crew of four is told that it takes three" {
  play(() => {
    friends = set_off()
    for name in ["Di", "Ed"] { friends.let_in(joined(name)) }
    expect friends.bo.open_tab(friends.address()).is_visible("The rope moves when 3 of you agree.")
  })
}
