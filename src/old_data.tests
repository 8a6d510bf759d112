// Each of these starts on a data folder that an earlier release left.
import gzip
import test_tabs { css }
import server/scenarios { anonymous, as_user, kill, start, TestClient, wait }
import ../share/flips { one_of_each }
import ../share/tugs { flipped_at, written }
import ./account
import ./friends { Friends }
import ./logbook
import ./luck { flipping }
import ./main { play }
import ./parties
import ./roster
import ./screens { last_signal }
import ./talk

with scenarios

// Cy lost descent 1, Bo called off descent 2, and descent 3 is waiting on a signal.
const before_expeditions = embed "../test/before_expeditions/"

// Bo said "hi", and called off descent 1 when Lower had arrived as "-...". Then he left, and became
// Bodhi.
const before_parting_names = embed "../test/before_parting_names/"

// A file whose name ends in .gz is unpacked first.
fn on_old_data(folder: [(Str, [u8])], scene: fn(Friends)) {
  files = folder.map(((name, bytes)) => match name.strip_suffix(".gz") {
    some(unpacked) => ("data/{unpacked}", gzip.decompress(bytes, max_output: 100_000))
    none => ("data/{name}", concat([bytes]))
  })

  play(
    () => {
      // Every scene numbers its requests alike, so the server has to forget the old scene's first.
      wait(48h)
      (ann, bo, cy) = (signed_in("Ann"), signed_in("Bo"), signed_in("Cy"))
      scene(Friends { party_id: ann.send(Server.parties.mine())[0].id, ann, bo, cy })
    },
    files: files.map(file => (file.0[..], file.1[..])),
  )
}

fn signed_in(name: Str) -> TestClient {
  as_user(name)
    .with_login(anonymous().post_call(Server.account.sign_in("{name}@example.com", "a-password")))
}

test "an old party opens with no expedition and no best, and its reports read as they did"
    with test_tabs {
  on_old_data(before_expeditions, friends => {
    party = friends.party()
    expect party.leg is none and party.scorecard is none and party.best is none

    tab = friends.bo.open_tab("{friends.address()}/descents/1")
    expect tab.texts(css("main hgroup > *")) == [
      "Descent 1 · Dripstone Pot",
      "Three bumps. Up comes the rope.",
      "Cy explored, with Ann and Bo on the rope.",
    ]

    expect tab.texts(css(".stats dd")) == ["0 of 4", "3", "2 of 5", "2 of 2"]
    expect tab.count(css(".streams, .stars")) == 0
    tab.visit("{friends.address()}/descents/2")
    expect tab.is_visible("Descent 2 · Thunder Well") and tab.is_visible("Bo called it off.")
    expect tab.texts(css(".stats dd")) == ["0 of 6", "0", "1 of 1", "1 of 1"]
  })
}

test "an old descent plays on with all four places wild, and an expedition can follow it" {
  on_old_data(before_expeditions, friends => {
    expect friends.crew_sight().heard == some(written("..--"))
    friends.take_action(:hold)
    for sent in ["....", "----"] {
      for place in 0..4 {
        _ = friends.send_through(sent, flipping(place))
        expect friends.crew_sight().heard == some(flipped_at(written(sent), place))
        friends.take_action(:hold)
      }
    }

    friends.call_off()
    expect friends.bo.send(Server.logbook.report(friends.party_id, 3)).stars is none
    friends.start_expedition(one_of_each)
    friends.begin()
    expect friends.turn().descent == 4
  })
}

test "someone who had already gone keeps the name that they had, until they come back" {
  on_old_data(before_parting_names, friends => {
    id = friends.party_id
    for name in ["Bodhi", "Bob", "Bobby"] {
      friends.bo.send(Server.account.change_name(name))
      kill()
      start([])
      expect friends.ann.send(Server.talk.list(id))[0].speaker == "Bodhi"
      expect friends.ann.send(Server.logbook.report(id, 1)).crew == ["Ann", "Bodhi"]
    }

    friends.let_in(friends.bo)
    expect friends.ann.send(Server.talk.list(id))[0].speaker == "Bobby"
    friends.bo.send(Server.roster.leave(id))
    friends.bo.send(Server.account.change_name("Bo"))
    expect friends.ann.send(Server.talk.list(id))[0].speaker == "Bobby"
  })
}

test "an older descent's report has the signal that it was called off on" with test_tabs {
  on_old_data(before_parting_names, friends => {
    tab = friends.ann.open_tab("{friends.address()}/descents/1")
    expect last_signal(tab) == ["Lower", "short short short short", "long short short short"]
    expect tab.texts(css(".stats dd")) == ["0 of 4", "0", "1 of 1"]
  })
}
