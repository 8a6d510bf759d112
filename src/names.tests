// Changing a name, as the server answers it.
import tasks
import server/scenarios { anonymous, checkpoint, kill, start, stored_rows, TestClient, wait }
import server/two_worlds
import ../share/flips { one_of_each }
import ./account { joined }
import ./friends { form_party, Friends, gather, ready, set_off }
import ./logbook
import ./roster
import ./talk
import ./main { play }
import ./parties
import ./underground
import ./rope

with scenarios

fn own_name(person: TestClient) -> Text { person.send(Server.account.my_name()) }

test "a new name outlasts a restart, with no mail, and the same session, address and password" {
  play(() => {
    friends = gather()
    var expected = friends.party()
    expected.members[1].name = "Bodhi"
    since = checkpoint()
    friends.bo.send(Server.account.change_name("Bodhi"))
    wait(1m)
    expect since.outgoing_calls("MAIL bo@example.com").is_empty()

    kill()
    start([])
    expect own_name(friends.bo) == "Bodhi" and friends.party() == expected
    signing_in = anonymous().post_call(Server.account.sign_in("Bo@example.com", "a-password"))
    expect own_name(anonymous().with_login(signing_in)) == "Bodhi"
  })
}

test "the server refuses a name that's blank or too long, and a visitor" {
  play(() => {
    bo = joined("Bo")

    // The page's own call can't hold a name that doesn't fit.
    for name in ["", "   ", "x".repeat(41), "é".repeat(41)] {
      reply = bo.post("/_calls/account/change_name", "\{\"name\": \"{name}\"}")
      expect reply.status() == 400 and reply.text_at("field") == "name"
      expect reply.text_at("message") == "Enter a name of up to 40 characters."
    }

    expect anonymous().send(Server.account.change_name("Mal")) fails e and e.kind is :signed_out
    expect own_name(bo) == "Bo"
  })
}

test "a name of 40 characters is accepted, and so is the same name again" {
  play(() => {
    (bo, name) = (joined("Bo"), "é".repeat(40))
    for _ in 0..2 {
      bo.send(Server.account.change_name(name))
      expect own_name(bo) == name
    }
  })
}

test "an explorer can't signal with a new name, whichever of their parties is underground" {
  play(() => {
    friends = ready()
    _ = friends.cy.send(Server.parties.start("Voles"))
    friends.begin()
    before = friends.party()
    rename = Server.account.change_name("Swing left!")
    expect friends.cy.send(rename) fails e
      and e.message == "You're exploring with Moles. Change your name when that descent has ended."
    friends.cy.send(Server.account.change_name("Cy"))
    expect friends.party() == before

    friends.call_off()
    friends.cy.send(rename)
    expect own_name(friends.cy) == "Swing left!"
  })
}

test "one of the crew changes their name during a descent, and keeps their pick" {
  play(() => {
    friends = set_off()
    friends.signal(:hold)
    pick = Server.rope.pick(friends.party_id, friends.turn(), :hold)
    friends.bo.send(pick)
    before = friends.crew_sight()
    friends.bo.send(Server.account.change_name("Cy"))
    expect own_name(friends.bo) == "Cy" and friends.crew_sight() == before
    friends.ann.send(pick)
    expect friends.turn().number == 2
  })
}

test "when everyone changes their name as a descent begins, the explorer is in time or refused" {
  first = each(0..4)
  play(() => {
    friends = ready()
    calls = [
      friends.ann.new_call(Server.underground.begin(friends.party_id, friends.party().plan)),
      friends.ann.new_call(Server.account.change_name("Annika")),
      friends.bo.new_call(Server.account.change_name("Bodhi")),
      friends.cy.new_call(Server.account.change_name("Cyrus")),
    ]

    replies = tasks.map_index(4, i => calls[(first + i) % 4].send())
    is_in_time = replies[3 - first].status() == 200
    expect replies.count(reply => reply.status() == 200) == if is_in_time { 4 } else { 3 }
    expect not friends.is_in_camp()
    expect friends.party().members.map(member => member.name)
      == ["Annika", "Bodhi", if is_in_time { "Cyrus" } else { "Cy" }]
  })
}

test "the names that a party has kept are deleted with it" {
  play(() => {
    friends = gather()
    for friend in [friends.bo, friends.cy] { friend.send(Server.roster.leave(friends.party_id)) }
    expect stored_rows("parting_names").size == 2
    friends.ann.send(Server.roster.leave(friends.party_id, is_last: true))
    expect stored_rows("parting_names").is_empty()
  })
}

// Bo speaks and explores a leg, and then calls off another from the top of the rope.
fn leave_bos_mark(friends: Friends) {
  friends.bo.send(Server.talk.say(friends.party_id, "hi"))
  friends.plan_for("Bo")
  friends.start_expedition(one_of_each)
  for number, explorer in ["Bo", "Cy"] {
    friends.name_explorer(explorer)
    friends.begin()
    friends.bo.send(Server.underground.call_off(friends.party_id, number + 1))
  }
}

// What the party calls Bo, in each place where `leave_bos_mark` has put him.
fn names_for_bo(friends: Friends) -> List<Text> {
  (id, ann) = (friends.party_id, friends.ann)
  second = ann.send(Server.logbook.report(id, 2))
  [
    ann.send(Server.talk.list(id))[0].speaker,
    friends.party().scorecard?.scores[0].explorer else "no scorecard",
    ann.send(Server.logbook.list(id))[1].explorer,
    ann.send(Server.logbook.report(id, 1)).summary.explorer,
    second.crew[1],
    second.called_off_by else "nobody",
  ]
}

// Each of the first two has one of Bo's two parties.
type Step = come_or_leave(Bool) | come_or_be_removed(Bool) | rename | restart

test "each party knows a person by their latest name as one of its members" (steps: [Step; 10]) {
  set_time_limit(5m)
  play(() => {
    moles = gather()
    voles = form_party("Voles", moles.ann, moles.bo, moles.cy)
    (both, bo, bo_id) = ([moles, voles], moles.bo, moles.id_of("Bo"))
    for friends in both { leave_bos_mark(friends) }

    var name = "Bo", is_in = [true, true], known_as: List<Text> = ["Bo", "Bo"]
    for number, step in steps {
      match step {
        :come_or_leave(which) | :come_or_be_removed(which) => {
          friends = both[Int(which)]
          if not is_in[Int(which)] {
            friends.let_in(bo)
          } else if step is :come_or_leave(_) {
            bo.send(Server.roster.leave(friends.party_id))
          } else {
            friends.ann.send(Server.roster.remove(friends.party_id, bo_id))
          }

          is_in[Int(which)] = not is_in[Int(which)]
        }
        :rename => {
          name = "Bo {number}"
          bo.send(Server.account.change_name(name))
        }
        :restart => {
          kill()
          start([])
        }
      }

      expect own_name(bo) == name
      for i, friends in both {
        if is_in[i] { known_as[i] = name }
        expect names_for_bo(friends) == List.filled(6, known_as[i])
      }
    }
  })
}

// This finds any new call by itself.
test "no call tells a party that someone who has gone has a new name" {
  set_time_limit(5m)

  two_worlds.run(play, worlds => {
    friends = gather()
    leave_bos_mark(friends)
    friends.ann.send(Server.roster.remove(friends.party_id, friends.id_of("Bo")))
    _ = worlds.secretly(owner: friends.bo, outsiders: [friends.ann, friends.cy], () => {
      friends.bo.post_call(Server.account.change_name("Ann is a cheat"))
    })

    _ = names_for_bo(friends)
  })
}
