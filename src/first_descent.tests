// This follows "Your first descent" in README.md, by the screens alone. Keep the two in step.
import test_tabs { BrowserTab, css, open_tab }
import server/scenarios { wait }
import ./account { join_by_form }
import ./main { play }

with scenarios, test_tabs

// The button that step 7 has the explorer press.
fn advice(explorer: BrowserTab) -> Str {
  if explorer.has_text(css(".situation"), "Bats!") { return "Hold" }
  said = explorer.texts(css(".way-down"))[0]
  if said == "There's a gap right below you." { return "Lower" }

  // Each gap is told as "2 swings to the left".
  nearest = said.split(',').list().min_by(gap => gap.bytes.first_where(c => c.is_digit()) else 0)
    else panic("a ledge has a gap")
  if nearest.contains("left") { "Swing left" } else { "Swing right" }
}

test "two newcomers follow README.md to the bottom" {
  set_time_limit(2m)
  play(() => {
    ann = open_tab("/")
    join_by_form(ann, "Ann")
    ann.type("Party name", "Moles")
    ann.click("Start a party")
    ann.click("Copy link")
    link = ann.copied() else panic("the button copies something")

    bo = open_tab("/join/{link.cut_last('/').1 else panic("it's a link")}", browser: "private")
    join_by_form(bo, "Bo")
    bo.click("Join the party")
    for (action_name, long_tugs) in [
      ("Hold", "234"), ("Swing left", "123"), ("Swing right", "14"),
    ] {
      for number in long_tugs.chars { bo.click("{action_name}, tug {number}: short") }
    }

    wait(1s)
    expect ann.texts(css(".count.misleading")) == ["0"]
    ann.click("Bo explores")
    ann.click("Begin the descent")
    wait(1s)
    while bo.is_visible("You're the explorer") {
      meant = advice(bo)
      bo.click("Signal {meant}")
      bo.click("Tug the rope")
      wait(1s)
      ann.click("Pick {meant}")
      wait(1s)
    }

    for tab in [ann, bo] {
      expect tab.texts(css("h1")) == ["To the bottom, without a scratch!"]
      expect tab.is_visible("Bo explored, with Ann on the rope.") and tab.is_visible("Replay")
    }
  })
}
