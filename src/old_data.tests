// Each of these starts on a data folder that an earlier release left.
import gzip
import test_tabs { css }
import server/scenarios { anonymous, as_user, kill, start, TestClient, wait }
import ../share/flips { one_of_each }
import ../share/tugs { flipped_at, written }
import ./account
import ./friends { Friends }
import ./logbook
import ./luck { flipping }
import ./main { play }
import ./parties
import ./roster
import ./screens { last_signal }
import ./talk

with scenarios

// Cy lost descent 1, Bo called off descent 2, and descent 3 is waiting on a signal.
const first_log: [u8] = embed "../test/before_expeditions/state.0"
const second_log: [u8] = embed "../test/before_expeditions/state.1.gz"
const log_end: [u8] = embed "../test/before_expeditions/state.end"
const repeats: [u8] = embed "../test/before_expeditions/state.repeats"

fn before_expeditions(scene: fn(Friends)) {
  on_old_data(first_log, second_log, log_end, repeats, scene)
}

// Bo said "hi", and called off descent 1 when Lower had arrived as "-...". Then he left, and became
// Bodhi.
const later_first_log: [u8] = embed "../test/before_parting_names/state.0"
const later_second_log: [u8] = embed "../test/before_parting_names/state.1.gz"
const later_log_end: [u8] = embed "../test/before_parting_names/state.end"
const later_repeats: [u8] = embed "../test/before_parting_names/state.repeats"

fn before_parting_names(scene: fn(Friends)) {
  on_old_data(later_first_log, later_second_log, later_log_end, later_repeats, scene)
}

fn on_old_data(first: [u8], second: [u8], end: [u8], repeated: [u8], scene: fn(Friends)) {
  files: [(Str, [u8])] = [
    ("data/state.0", first),
    ("data/state.1", gzip.decompress(second, max_output: 100_000)),
    ("data/state.end", end),
    ("data/state.repeats", repeated),
  ]

  play(() => {
    // Every scene numbers its requests alike, so the server has to forget the old scene's first.
    wait(48h)
    (ann, bo, cy) = (signed_in("Ann"), signed_in("Bo"), signed_in("Cy"))
    scene(Friends { party_id: ann.send(Server.parties.mine())[0].id, ann, bo, cy })
  }, files: files)
}

fn signed_in(name: Str) -> TestClient {
  as_user(name)
    .with_login(anonymous().post_call(Server.account.sign_in("{name}@example.com", "a-password")))
}

test "an old party opens with no expedition and no best, and its reports read as they did"
    with test_tabs {
  before_expeditions(friends => {
    party = friends.party()
    expect party.leg is none and party.scorecard is none and party.best is none

    tab = friends.bo.open_tab("{friends.address()}/descents/1")
    expect tab.texts(css("main hgroup > *")) == [
      "Descent 1 · Dripstone Pot",
      "Three bumps. Up comes the rope.",
      "Cy explored, with Ann and Bo on the rope.",
    ]

    expect tab.texts(css(".stats dd")) == ["0 of 4", "3", "2 of 5", "2 of 2"]
    expect tab.count(css(".streams, .stars")) == 0
    tab.visit("{friends.address()}/descents/2")
    expect tab.is_visible("Descent 2 · Thunder Well") and tab.is_visible("Bo called it off.")
    expect tab.texts(css(".stats dd")) == ["0 of 6", "0", "1 of 1", "1 of 1"]
  })
}

test "an old descent plays on with all four places wild, and an expedition can follow it" {
  before_expeditions(friends => {
    expect friends.crew_sight().heard == some(written("..--"))
    friends.take_action(:hold)
    for sent in ["....", "----"] {
      for place in 0..4 {
        _ = friends.send_through(sent, flipping(place))
        expect friends.crew_sight().heard == some(flipped_at(written(sent), place))
        friends.take_action(:hold)
      }
    }

    friends.call_off()
    expect friends.bo.send(Server.logbook.report(friends.party_id, 3)).stars is none
    friends.start_expedition(one_of_each)
    friends.begin()
    expect friends.turn().descent == 4
  })
}

test "someone who had already gone keeps the name that they had, until they come back" {
  before_parting_names(friends => {
    id = friends.party_id
    for name in ["Bodhi", "Bob", "Bobby"] {
      friends.bo.send(Server.account.change_name(name))
      kill()
      start([])
      expect friends.ann.send(Server.talk.list(id))[0].speaker == "Bodhi"
      expect friends.ann.send(Server.logbook.report(id, 1)).crew == ["Ann", "Bodhi"]
    }

    friends.let_in(friends.bo)
    expect friends.ann.send(Server.talk.list(id))[0].speaker == "Bobby"
    friends.bo.send(Server.roster.leave(id))
    friends.bo.send(Server.account.change_name("Bo"))
    expect friends.ann.send(Server.talk.list(id))[0].speaker == "Bobby"
  })
}

test "an older descent's report has the signal that it was called off on" with test_tabs {
  before_parting_names(friends => {
    tab = friends.ann.open_tab("{friends.address()}/descents/1")
    expect last_signal(tab) == ["Lower", "short short short short", "long short short short"]
    expect tab.texts(css(".stats dd")) == ["0 of 4", "0", "1 of 1"]
  })
}
