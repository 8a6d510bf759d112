// Scenes of what a party is shown of a leg's waterfall, and of what it does to their code.
import test_tabs { BrowserTab, css }
import server/scenarios { wait }
import ../share/code { code_of }
import ../share/flips { half_wild, one_of_each }
import ../share/tugs { spoken, written }
import ./friends { Friends, ready }
import ./luck { calm, rig_lot }
import ./main { play }

with scenarios, test_tabs

fn counts(tab: BrowserTab) -> List<Text> {
  wait(1s)
  tab.texts(css(".damages .count"))
}

test "a code that survives every flip of a leg's waterfall misleads once that's gone" {
  play(() => {
    friends = ready()
    friends.start_expedition(one_of_each)
    friends.agree_on(code_of(["....", ".---", "-...", "----"]))
    tab = friends.bo.open_tab(friends.address())
    expect counts(tab) == ["8", "0", "0"] and tab.count(css(".meter span")) == 8
    expect tab.is_visible("This waterfall can flip 8 of your code's 16 tugs, one at a time.")
    expect tab.is_visible("This code survives every flip that this waterfall can make.")

    friends.abandon()
    expect counts(tab) == ["12", "0", "4"]
    expect tab.is_visible("The waterfall can flip any one of your code's 16 tugs.")
    expect tab.has_text(css(".verdict"), "the crew can be fooled")
  })
}

// Leg 2 has come up with the half-wild waterfall, and Cy is to explore it with the sturdy code.
fn before_second_leg() -> Friends {
  friends = ready()
  friends.start_expedition(one_of_each)
  rig_lot(:second, half_wild)
  friends.play_descent("Bo", :called_off)
  friends.name_explorer("Cy")
  friends
}

test "the verdict and the map go by the flips that the leg's waterfall can make" {
  play(() => {
    friends = before_second_leg()
    tab = friends.bo.open_tab(friends.address())
    expect counts(tab) == ["8", "4", "0"]
    expect tab.has_text(css(".verdict"), "there are codes that leave less to guess")
    tab.click("Every pattern that could arrive")
    for (marks, reading) in [
      (".--.", "Hold garbled"),
      ("-...", "Lower garbled, or Swing right garbled"),
    ] {
      expect tab.texts(css(".map [aria-label='{spoken(written(marks))}'] ~ small")) == [reading]
    }

    friends.agree_on(code_of(["....", ".---", "-.--", "--.."]))
    expect counts(tab) == ["10", "2", "0"]
    expect tab.has_text(css(".verdict"), "no such code leaves less to guess")
  })
}

test "the crew's hints point only to what the leg's waterfall could have garbled" {
  play(() => {
    friends = before_second_leg()
    friends.begin()
    tab = friends.bo.open_tab(friends.address())
    possible = css(".option:has(.possible) .action-name")
    _ = friends.send_through(".--.", calm)
    wait(1s)
    expect tab.texts(possible) == ["Hold"]
    expect tab.texts(css(".likeness"))
      == ["2 tugs off", "1 tug off", "Can't flip that way", "4 tugs off"]

    friends.take_action(:hold)
    _ = friends.send_through("-...", calm)
    wait(1s)
    expect tab.texts(possible) == ["Lower", "Swing right"]
  })
}

test "the crew is sure of a pattern that's one tug from another, if that tug can't flip" {
  play(() => {
    friends = ready()
    is_leg = each(true, false)
    if is_leg { friends.start_expedition(one_of_each) }
    friends.agree_on(code_of(["....", ".---", "-...", "----"]))
    friends.begin()
    tab = friends.bo.open_tab(friends.address())
    _ = friends.send_through("....", calm)
    wait(1s)
    expect tab.texts(css(".arrival p"))
      == ["That's your pattern for Lower{if is_leg { "." } else { ", unless a tug has flipped." }}"]
  })
}

test "everyone sees a leg's waterfall in camp and at both ends of the rope" {
  play(() => {
    friends = ready()
    tabs = [friends.ann, friends.bo, friends.cy].map(friend => friend.open_tab(friends.address()))
    expect tabs[0].count(css(".streams")) == 0
    friends.start_expedition(one_of_each)
    for is_underground in [false, true] {
      if is_underground { friends.begin() }
      wait(1s)
      for tab in tabs {
        expect tab.is_visible("In camp") != is_underground and tab.is_visible("Leg 1's waterfall")
        expect tab.texts(css(".streams strong, .streams small")) == [
          "Tug 1: Steady", "Never flips",
          "Tug 2: Stretches", "Can only turn short into long",
          "Tug 3: Clips", "Can only turn long into short",
          "Tug 4: Wild", "Can flip either way",
        ]

        for place, treatment in one_of_each {
          expect tab.count(css(".streams li:nth-child({place + 1}) svg.{treatment.name}")) == 1
        }
      }
    }
  })
}
