// Scenes of how a descent ends.
import test_tabs { css, in_row }
import server/scenarios { becomes_true, wait }
import ../share/code { Action, sturdy_code }
import ../share/tugs { Pattern, Place, spoken }
import ./account { joined }
import ./friends { ready, set_off }
import ./luck { calm, flipping }
import ./main { play }
import ./rope
import ./roster
import ./screens { last_signal }

with scenarios, test_tabs

test "three friends play to the bottom, and the crew is then shown everything" {
  set_time_limit(2m)
  play(() => {
    friends = set_off()
    tabs = [friends.ann, friends.bo, friends.cy].map(friend => friend.open_tab(friends.address()))
    (ann, bo, cy) = (tabs[0], tabs[1], tabs[2])
    var signals = List<(Pattern, Pattern)>()
    while not friends.is_in_camp() {
      meaning = friends.safe_action()
      cy.click("Signal {meaning.label}")
      cy.click("Tug the rope")
      heard = friends.crew_sight().heard else panic("it was just sent")
      signals.push((sturdy_code().pattern_for(meaning), heard))
      for tab in [ann, bo] {
        wait(1s)
        tab.click("Pick {meaning.label}")
      }

      wait(1s)
    }

    for tab in tabs {
      expect tab.texts(css("h1")) == ["To the bottom, without a scratch!"]
    }

    expect bo.is_visible("Cy explored, with Ann and Bo on the rope.")
    garbled = signals.count(((sent, heard)) => sent != heard)
    expect bo.texts(css(".stats dd"))
      == ["4 of 4", "0", "{garbled} of {signals.size}", "{garbled} of {garbled}"]
    expect bo.count(css(".level")) == 4 and bo.count(css(".turns .differs")) == garbled
    for i, (sent, heard) in signals {
      row = "Turn {i + 1}"
      expect bo.attribute(in_row(row, css("td:nth-child(3) .marks")), "aria-label")
        == some(spoken(sent))
      expect bo.attribute(in_row(row, css("td:nth-child(4) .marks")), "aria-label")
        == some(spoken(heard))
    }
  })
}

test "a lost descent tells what was hit, and can be replayed" {
  play(() => {
    friends = set_off()
    friends.signal(:right)
    friends.take_action(:hold)
    friends.lose_at_the_top()
    tab = friends.bo.open_tab(friends.address())
    tab.click("Descent 1")
    expect tab.texts(css("h1")) == ["Three bumps. Up comes the rope."]
    expect tab.texts(css(".stats dd"))[..2] == ["0 of 4", "3"]
    expect tab.texts(css(".turns .action-name"))[..2] == ["Swing right", "Hold"]
    expect tab.texts(css(".bumped:not(.caver)")) == List.filled(3, Text("Bumped the wall"))
    expect tab.count(css(".shaft .bump")) == 3

    tab.type("Replay", "2")
    wait(1s)
    expect tab.attribute(css(".explorer"), "transform") == some("translate(146 130)")
    expect tab.count(css(".shaft .bump")) == 0 and tab.texts(css(".current")) == ["Turn 2"]
  })
}

test "a win with one bump says what each turn did, and its replay starts with no bump" {
  play(() => {
    friends = ready()
    friends.play_descent("Cy", :won(1))
    tab = friends.bo.open_tab("{friends.address()}/descents/1")
    expect tab.texts(css("h1")) == ["You reached the bottom!"] and tab.count(css(".stars")) == 0
    results = tab.texts(css(".turns tbody td:last-child"))
    expect results.filter(result => result != "No harm done")
      == ["Bumped the ledge"] + List.filled(4, Text("Through the gap"))
    expect results.size > 5 and tab.count(css(".shaft .bump")) == 1

    tab.type("Replay", "0")
    wait(1s)
    expect tab.has_text(css(".replay label"), "Replay: at the top")
    expect tab.count(css(".shaft .bump")) == 0
  })
}

test "a report names the crew as it was when the descent ended" {
  play(() => {
    friends = set_off()
    friends.let_in(joined("Di"))
    friends.bo.send(Server.roster.leave(friends.party_id))
    friends.call_off()
    tab = friends.ann.open_tab("{friends.address()}/descents/1")
    expect tab.is_visible("Cy explored, with Ann and Di on the rope.")
  })
}

test "a pattern that isn't in the code meant nothing, even if it's garbled into one that is" {
  play(() => {
    friends = set_off()
    _ = friends.send_through("----", flipping(3))
    expect friends.crew_sight().heard == some(sturdy_code().left)
    friends.take_action(:left)
    friends.call_off()
    tab = friends.ann.open_tab("{friends.address()}/descents/1")
    expect tab.texts(css(".turns tbody td:is(:nth-child(2), :nth-child(5), :nth-child(6))"))
      == ["Not in the code", "Swing left", "No harm done"]
    expect tab.texts(css(".stats dt, .stats dd"))[4..]
      == ["Signals garbled", "1 of 1", "Understood anyway", "0 of 1"]
  })
}

test "a descent is called off, and someone who lingers over it is told of the next" {
  play(() => {
    friends = set_off()
    (bo, cy) = (friends.bo.open_tab(friends.address()), friends.cy.open_tab(friends.address()))
    bo.click("Call off the descent")
    bo.click("Call it off")
    expect becomes_true(1s, () => cy.is_visible("Bo called it off."))
    expect cy.is_visible("Nobody had worked the rope yet.")
    bo.click("Back to camp")
    expect bo.is_visible("Your code")

    friends.begin()
    wait(2s)
    cy.click("Go to the rope")
    expect cy.is_visible("You're the explorer")
  })
}

test "a crew that ignores every signal has understood none, and the report has the code" {
  play(() => {
    friends = set_off()
    for _ in 0..21 {
      friends.signal(:lower)
      friends.take_action(:hold)
    }

    tab = friends.bo.open_tab("{friends.address()}/descents/1")
    garbled = tab.count(css(".turns .differs"))
    expect tab.texts(css(".stats dd")) == ["0 of 4", "3", "{garbled} of 21", "0 of {garbled}"]
    expect tab.texts(css(".turns .bumped")) == List.filled(3, Text("Bumped in the dark"))
    expect tab.attribute(css(".code-used li:last-child .marks"), "aria-label")
      == some("long short short long")
  })
}

test "calling off shows the signal that was waiting, and nothing shows it before then" {
  play(() => {
    friends = set_off()
    (bo, cy) = (friends.bo.open_tab(friends.address()), friends.cy.open_tab(friends.address()))
    _ = friends.send_through("....", flipping(0))
    wait(1s)
    expect bo.received_text().contains(`"heard":["long"`)
    expect not bo.received_text().contains(`"sent"`) and not cy.received_text().contains(`"heard"`)

    friends.call_off()
    wait(1s)
    for tab in [bo, cy] {
      expect last_signal(tab) == ["Lower", "short short short short", "long short short short"]
      expect tab.count(css(".last-signal .differs")) == 1
      expect tab.count(css(".last-signal dl > :last-child .differs:first-child")) == 1
      expect tab.texts(css(".stats dd")) == ["0 of 4", "0", "1 of 1"]
      expect tab.is_visible("Nobody had worked the rope yet.") and not tab.is_visible("Replay")
      expect not tab.is_visible("Understood anyway")
    }
  })
}

test "the last signal counts as a signal, but not as a turn or as one that was understood" {
  (second, garbled) = each(
    ("short short short short", "1 of 2"),
    ("long short short short", "2 of 2"),
    ("not sent", "1 of 1"),
  )

  play(() => {
    friends = set_off()
    _ = friends.send_through(".---", flipping(3))
    friends.take_action(:hold)
    if second != "not sent" {
      _ = friends.send_through("....", if second.starts_with("long") { flipping(0) } else { calm })
      friends.bo.send(Server.rope.pick(friends.party_id, friends.turn(), :lower))
    }

    friends.call_off()
    tab = friends.bo.open_tab("{friends.address()}/descents/1")
    expect tab.texts(css(".stats dd")) == ["0 of 4", "0", garbled, "1 of 1"]
    expect tab.count(css(".turns tbody tr")) == 1 and tab.attribute("Replay", "max") == some("1")
    expected: List<Text> = if second == "not sent" {
      []
    } else {
      ["Lower", "short short short short", second]
    }

    expect last_signal(tab) == expected
  })
}

type Moves = Int where 0 <= it <= 10
data Try { sent: Pattern, flipped: Place?, taken: Action }

test "however a descent ends, its report has every pattern that was sent and how it arrived" (
  tries: [Try; 5],
  moves: Moves,
) {
  set_time_limit(5m)
  play(() => {
    friends = set_off()
    var patterns = List<Pattern>(), garbled = 0, acted_on = 0, understood = 0
    for move in 0..moves {
      if friends.is_in_camp() { break }
      Try { sent, flipped, taken } = tries[move / 2]
      if move % 2 == 0 {
        marks = sent.map(tug => Text(if tug is :long { "-" } else { "." })).join("")
        _ = friends.send_through(marks, flipped.map(place => flipping(place)) else calm)
        patterns.extend([sent, friends.crew_sight().heard else panic("it was just sent")])
        garbled += Int(flipped is not none)
      } else {
        friends.take_action(taken)
        acted_on += Int(flipped is not none)
        understood += Int(flipped is not none and sturdy_code().pattern_for(taken) == sent)
      }
    }

    if not friends.is_in_camp() { friends.call_off() }
    tab = friends.bo.open_tab("{friends.address()}/descents/1")

    // A screen has each picture's words in parentheses, and the code's four patterns come first.
    screen = tab.screen()
    pictures = screen.split('(').list().map(rest => Text(rest.cut(')').0))
    shown = pictures.filter(words => words.starts_with("short ") or words.starts_with("long "))
    expect shown[4..] == patterns.map(pattern => spoken(pattern))

    var figures: List<Text> = ["{garbled} of {patterns.size / 2}"]
    if acted_on > 0 { figures.push("{understood} of {acted_on}") }
    expect tab.texts(css(".stats dd"))[2..] == figures
  })
}
