// test/before_expeditions/ is the data folder that the last release without expeditions left after
// a scene. Cy lost descent 1, Bo called off descent 2, and descent 3 is waiting on a signal.
import gzip
import test_tabs { css }
import server/scenarios { anonymous, as_user, TestClient, wait }
import ../share/flips { one_of_each }
import ../share/tugs { flipped_at, written }
import ./account
import ./friends { Friends }
import ./logbook
import ./main { play }
import ./parties
import ./rope

with scenarios

const first_log: [u8] = embed "../test/before_expeditions/state.0"
const second_log: [u8] = embed "../test/before_expeditions/state.1.gz"
const log_end: [u8] = embed "../test/before_expeditions/state.end"
const repeats: [u8] = embed "../test/before_expeditions/state.repeats"

fn on_old_data(scene: fn(Friends)) {
  files: [(Str, [u8])] = [
    ("data/state.0", first_log),
    ("data/state.1", gzip.decompress(second_log, max_output: 100_000)),
    ("data/state.end", log_end),
    ("data/state.repeats", repeats),
  ]

  play(() => {
    // Every scene numbers its requests alike, so the server has to forget the old scene's first.
    wait(48h)
    (ann, bo, cy) = (signed_in("Ann"), signed_in("Bo"), signed_in("Cy"))
    scene(Friends { party_id: ann.send(Server.parties.mine())[0].id, ann, bo, cy })
  }, files: files)
}

fn signed_in(name: Str) -> TestClient {
  as_user(name)
    .with_login(anonymous().post_call(Server.account.sign_in("{name}@example.com", "a-password")))
}

test "an old party opens with no expedition and no best, and its reports read as they did"
    with test_tabs {
  on_old_data(friends => {
    party = friends.party()
    expect party.leg is none and party.scorecard is none and party.best is none

    tab = friends.bo.open_tab("{friends.address()}/descents/1")
    expect tab.texts(css("main hgroup > *")) == [
      "Descent 1 · Dripstone Pot",
      "Three bumps. Up comes the rope.",
      "Cy explored, with Ann and Bo on the rope.",
    ]

    expect tab.texts(css(".stats dd")) == ["0 of 4", "3", "2 of 5", "2 of 2"]
    expect tab.count(css(".streams, .stars")) == 0
    tab.visit("{friends.address()}/descents/2")
    expect tab.is_visible("Descent 2 · Thunder Well") and tab.is_visible("Bo called it off.")
    expect tab.texts(css(".stats dd")) == ["0 of 6", "0", "1 of 1", "1 of 1"]
  })
}

test "an old descent plays on with all four places wild, and an expedition can follow it" {
  on_old_data(friends => {
    expect friends.crew_sight().heard == some(written("..--"))
    friends.take_action(:hold)
    for sent in ["....", "----"].map(written) {
      for place in 0..4 {
        send = Server.rope.send(friends.party_id, friends.turn(), sent)
        for roll in [0, place] { Random.below.answer_next(roll) }
        friends.cy.send(send)
        expect friends.crew_sight().heard == some(flipped_at(sent, place))
        friends.take_action(:hold)
      }
    }

    friends.call_off()
    expect friends.bo.send(Server.logbook.report(friends.party_id, 3)).stars is none
    friends.start_expedition(one_of_each)
    friends.begin()
    expect friends.turn().descent == 4
  })
}
