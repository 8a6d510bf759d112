// What a party's tabs say in their titles, wherever they've been left.
import test_tabs { BrowserTab }
import server/scenarios { wait }
import ./friends { Friends, ready }
import ./main { play }

with scenarios, test_tabs

type Stage = in_camp | awaiting_signal | awaiting_pick
type Screen = party | older_report | latest_report
type Step = play_on | play_on_twice | call_off | hide_or_show

fn play_on(friends: Friends, stage: Stage) -> Stage {
  match stage {
    :in_camp => friends.begin()
    :awaiting_signal => friends.signal(:hold)
    :awaiting_pick => friends.take_action(:hold)
  }

  if stage is :awaiting_signal { :awaiting_pick } else { :awaiting_signal }
}

fn right_title(tab: BrowserTab, is_explorer: Bool, stage: Stage) -> Text {
  if is_explorer and stage is :awaiting_signal { return "Your signal!" }
  if not is_explorer and stage is :awaiting_pick { return "Your pick!" }
  if tab.address().cut_text("/descents/").1 is some(number) { "Descent {number}" } else { "Moles" }
}

test "each of a party's tabs says whose move it is, and otherwise has its own title" (
  steps: [Step; 8],
  screen: Screen,
  is_explorer: Bool,
  starts_hidden: Bool,
) {
  set_time_limit(5m)
  play(() => {
    friends = ready()
    for _ in 0..2 {
      friends.begin()
      friends.call_off()
    }

    opened: Text = match screen {
      :party => friends.address()
      :older_report => "{friends.address()}/descents/1"
      :latest_report => "{friends.address()}/descents/2"
    }

    tab = if is_explorer { friends.cy.open_tab(opened) } else { friends.bo.open_tab(opened) }
    var stage = Stage.in_camp, is_hidden = starts_hidden
    for step in steps {
      if step is :hide_or_show { is_hidden = not is_hidden }
      if is_hidden { tab.hide() } else { tab.show() }
      match step {
        :play_on => stage = play_on(friends, stage)
        :play_on_twice => stage = play_on(friends, play_on(friends, stage))
        :call_off if stage is not :in_camp => {
          friends.call_off()
          stage = :in_camp
        }
        else => {}
      }

      wait(if is_hidden { 4s } else { 1s })
      expect tab.title() == right_title(tab, is_explorer, stage)
      expect screen is :party or tab.address() == opened
    }
  })
}
