// Scenes of people who change their name.
import test_tabs { BrowserTab, css }
import server/scenarios { becomes_true, wait }
import ./account { joined }
import ./friends { gather, set_off }
import ./main { play }

with scenarios, test_tabs

const changed = "Your name has been changed."

fn rename(tab: BrowserTab, name: Str) {
  tab.type("Name", name)
  tab.click("Change name")
}

fn name_at_top(tab: BrowserTab) -> Text { tab.texts(css(".account .wide-only")).join("") }

test "Bo becomes Bodhi, and Ann's open camp shows it" {
  play(() => {
    friends = gather()
    (ann, bo) = (friends.ann.open_tab(friends.address()), friends.bo.open_tab(friends.address()))
    bo.click("Your account")
    expect bo.texts(css("main form button")) == ["Change name", "Change password"]
    expect bo.value("Name") == "Bo" and not bo.is_visible(changed)
    rename(bo, "Bodhi")
    expect bo.texts(css("main [role=status]")) == [changed, ""]
    expect name_at_top(bo) == "Bodhi" and bo.value("Name") == "Bodhi"

    wait(1s)
    expect ann.texts(css(".member-name")) == ["Ann", "Bodhi", "Cy"]
    expect ann.texts(css(".explorers strong")) == ["Ann", "Bodhi", "Cy"]
    bo.reload()
    expect bo.value("Name") == "Bodhi"
  })
}

test "a name that's refused stays in the field, with the reason beside it" {
  name = each("", "   ", "x".repeat(41))
  play(() => {
    tab = joined("Bo").open_tab("/account")
    tab.click("Change name")
    expect tab.is_visible(changed)
    rename(tab, name)
    expect tab.texts(css("label + .field-error")) == ["Enter a name of up to 40 characters."]
    expect tab.value("Name") == name and name_at_top(tab) == "Bo" and not tab.is_visible(changed)
  })
}

test "a name shows just as it was typed, and can be saved twice" {
  name = each("é".repeat(40), "<b>Bo</b>")
  play(() => {
    friends = gather()
    (ann, bo) = (friends.ann.open_tab(friends.address()), friends.bo.open_tab("/account"))
    for _ in 0..2 {
      rename(bo, name)
      expect bo.is_visible(changed) and name_at_top(bo) == name
    }

    wait(1s)
    expect ann.texts(css(".member-name"))[1] == name and ann.count(css(".members b")) == 0
  })
}

test "an explorer is told why their name has to wait, and can save it once the descent ends" {
  play(() => {
    friends = set_off()
    (bo, cy) = (friends.bo.open_tab(friends.address()), friends.cy.open_tab("/account"))
    rename(cy, "Swing left!")
    wait(1s)
    expect cy.texts(css("label + .field-error"))
      == ["You're exploring with Moles. Change your name when that descent has ended."]
    expect cy.value("Name") == "Swing left!" and not cy.is_visible(changed)
    expect bo.texts(css(".member-name")) == ["Ann", "Bo", "Cy"]

    friends.call_off()
    cy.click("Change name")
    expect cy.is_visible(changed) and name_at_top(cy) == "Swing left!"
  })
}

test "the field follows a change from another device, even after a save whose reply was lost" {
  play(() => {
    bo = joined("Bo")
    tab = bo.open_tab("/account")
    tab.set_network(:lost_reply(1))
    rename(tab, "Bodhi")
    expect becomes_true(10s, () => tab.is_visible(changed))
    bo.send(Server.account.change_name("Bob"))
    wait(1s)
    expect tab.value("Name") == "Bob" and name_at_top(tab) == "Bob"
  })
}
