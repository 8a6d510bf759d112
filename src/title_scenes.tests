// What a party's tabs say in their titles, wherever they've been left.
import test_tabs { BrowserTab }
import server/scenarios { becomes_true, consistently, wait }
import ./friends { Friends, ready, set_off }
import ./main { play }
import ./underground

with scenarios, test_tabs

test "the crew's title calls for each pick in turn, with the sound off or on" {
  set_time_limit(2m)
  has_sound = each(false, true)
  play(() => {
    friends = set_off()
    tab = friends.bo.open_tab(friends.address())
    if has_sound { tab.click("Sound") }
    tab.reload()
    for _ in 0..3 {
      friends.signal(:left)
      wait(1s)
      expect tab.title() == "Your pick!"
      friends.take_action(:left)
      wait(1s)
      expect tab.title() == "Moles"
    }
  })
}

test "someone who is waiting in another tab is told when a signal arrives" {
  play(() => {
    friends = set_off()
    tab = friends.bo.open_tab(friends.address())
    tab.hide()
    wait(1s)
    friends.signal(:hold)
    expect becomes_true(5s, () => tab.title() == "Your pick!")
  })
}

test "a hidden tab has the title of one that's in front, from camp to the report" {
  set_time_limit(2m)
  play(() => {
    friends = ready()
    player = each(friends.bo, friends.cy)
    (shown, hidden) = (player.open_tab(friends.address()), player.open_tab(friends.address()))
    hidden.hide()
    var titles = Set<Text>()
    for step in ["begin", "signal", "act", "signal", "act", "call off"] {
      match step {
        "begin" => friends.begin()
        "signal" => friends.signal(:hold)
        "act" => friends.take_action(:hold)
        else => friends.ann.send(Server.underground.call_off(friends.party_id, 1))
      }

      wait(5s)
      expect hidden.title() == shown.title()
      titles.add(shown.title())
    }

    // These are the party's name, the call to move, and the report's.
    expect titles.size == 3
  })
}

test "a hidden tab that has gone to the report says when it's that person's move in the next" {
  play(() => {
    friends = set_off()
    (bo, cy) = (friends.bo.open_tab(friends.address()), friends.cy.open_tab(friends.address()))
    for tab in [bo, cy] { tab.hide() }
    friends.call_off()
    expect becomes_true(5s, () => (bo.title(), cy.title()) == ("Descent 1", "Descent 1"))

    friends.begin()
    expect becomes_true(5s, () => cy.title() == "Your signal!")
    expect consistently(5s, () => bo.title() == "Descent 1")
    friends.signal(:hold)
    expect becomes_true(5s, () => (bo.title(), cy.title()) == ("Your pick!", "Descent 1"))
    friends.call_off()
    expect becomes_true(5s, () => bo.title() == "Descent 1")
    for tab in [bo, cy] { expect tab.address() == "{friends.address()}/descents/1" }
  })
}

type Stage = in_camp | awaiting_signal | awaiting_pick
type Screen = party | older_report | latest_report
type Step = play_on | play_on_twice | call_off | hide_or_show

fn play_on(friends: Friends, stage: Stage) -> Stage {
  match stage {
    :in_camp => friends.begin()
    :awaiting_signal => friends.signal(:hold)
    :awaiting_pick => friends.take_action(:hold)
  }

  if stage is :awaiting_signal { :awaiting_pick } else { :awaiting_signal }
}

fn right_title(tab: BrowserTab, is_explorer: Bool, stage: Stage) -> Text {
  if is_explorer and stage is :awaiting_signal { return "Your signal!" }
  if not is_explorer and stage is :awaiting_pick { return "Your pick!" }
  if tab.address().cut_text("/descents/").1 is some(number) { "Descent {number}" } else { "Moles" }
}

test "each of a party's tabs says whose move it is, and otherwise has its own title" (
  steps: [Step; 8],
  screen: Screen,
  is_explorer: Bool,
  starts_hidden: Bool,
) {
  set_time_limit(5m)
  play(() => {
    friends = ready()
    for _ in 0..2 {
      friends.begin()
      friends.call_off()
    }

    opened: Text = match screen {
      :party => friends.address()
      :older_report => "{friends.address()}/descents/1"
      :latest_report => "{friends.address()}/descents/2"
    }

    tab = if is_explorer { friends.cy.open_tab(opened) } else { friends.bo.open_tab(opened) }
    var stage = Stage.in_camp, is_hidden = starts_hidden
    for step in steps {
      if step is :hide_or_show { is_hidden = not is_hidden }
      if is_hidden { tab.hide() } else { tab.show() }
      match step {
        :play_on => stage = play_on(friends, stage)
        :play_on_twice => stage = play_on(friends, play_on(friends, stage))
        :call_off if stage is not :in_camp => {
          friends.call_off()
          stage = :in_camp
        }
        else => {}
      }

      wait(if is_hidden { 4s } else { 1s })
      expect tab.title() == right_title(tab, is_explorer, stage)
      expect screen is :party or tab.address() == opened
    }
  })
}
