import test_tabs { css, open_tab }
import server/scenarios { anonymous }
import ./account { join_by_form, joined }
import ./main { play }

with scenarios

test "a newcomer starts a party, which only they can see" with test_tabs {
  play(() => {
    tab = open_tab("/")
    join_by_form(tab, "Ann")
    expect tab.has_text(css(".empty"), "You aren't in a party yet")
    for name in ["Moles", "Bats"] {
      tab.type("Party name", name)
      tab.click("Start a party")
      expect tab.texts(css("h1")) == [name]
      tab.click("Tugs on the Rope")
    }

    expect tab.texts(css(".parties h3")) == ["Bats", "Moles"]
    expect joined("Bo").send(Server.parties.mine()).is_empty()
    expect anonymous().send(Server.parties.mine()) fails e and e.kind is :signed_out
  })
}

test "a party needs a name" with test_tabs {
  play(() => {
    tab = joined("Ann").open_tab("/")
    tab.type("Party name", " ")
    tab.click("Start a party")
    expect tab.is_visible("Enter a name of up to 40 characters.")
  })
}

test "nobody is in more than 30 parties" {
  play(() => {
    ann = joined("Ann")
    for number in 1..=30 { _ = ann.send(Server.parties.start("Party {number}")) }
    expect ann.send(Server.parties.start("One more")) fails e
      and e.message == "You're in 30 parties already. Leave one of them first."
  })
}
