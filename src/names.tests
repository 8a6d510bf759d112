// Changing a name, as the server answers it.
import tasks
import server/scenarios { anonymous, checkpoint, kill, start, TestClient, wait }
import ./account { joined }
import ./friends { gather, ready, set_off }
import ./main { play }
import ./parties
import ./underground
import ./rope

with scenarios

fn name_of(person: TestClient) -> Text { person.send(Server.account.my_name()) }

test "a new name outlasts a restart, with no mail, and the same session, address and password" {
  play(() => {
    friends = gather()
    var expected = friends.party()
    expected.members[1].name = "Bodhi"
    since = checkpoint()
    friends.bo.send(Server.account.change_name("Bodhi"))
    wait(1m)
    expect since.outgoing_calls("MAIL bo@example.com").is_empty()

    kill()
    start([])
    expect name_of(friends.bo) == "Bodhi" and friends.party() == expected
    signing_in = anonymous().post_call(Server.account.sign_in("Bo@example.com", "a-password"))
    expect name_of(anonymous().with_login(signing_in)) == "Bodhi"
  })
}

test "the server refuses a name that's blank or too long, and a visitor" {
  play(() => {
    bo = joined("Bo")

    // The page's own call can't hold a name that doesn't fit.
    for name in ["", "   ", "x".repeat(41), "é".repeat(41)] {
      reply = bo.post("/_calls/account/change_name", "\{\"name\": \"{name}\"}")
      expect reply.status() == 400 and reply.text_at("field") == "name"
      expect reply.text_at("message") == "Enter a name of up to 40 characters."
    }

    expect anonymous().send(Server.account.change_name("Mal")) fails e and e.kind is :signed_out
    expect name_of(bo) == "Bo"
  })
}

test "a name of 40 characters is accepted, and so is the same name again" {
  play(() => {
    (bo, name) = (joined("Bo"), "é".repeat(40))
    for _ in 0..2 {
      bo.send(Server.account.change_name(name))
      expect name_of(bo) == name
    }
  })
}

test "an explorer can't signal with a new name, whichever of their parties is underground" {
  play(() => {
    friends = ready()
    _ = friends.cy.send(Server.parties.start("Voles"))
    friends.begin()
    before = friends.party()
    rename = Server.account.change_name("Swing left!")
    expect friends.cy.send(rename) fails e
      and e.message == "You're exploring with Moles. Change your name when that descent has ended."
    friends.cy.send(Server.account.change_name("Cy"))
    expect friends.party() == before

    friends.call_off()
    friends.cy.send(rename)
    expect name_of(friends.cy) == "Swing left!"
  })
}

test "one of the crew changes their name during a descent, and keeps their pick" {
  play(() => {
    friends = set_off()
    friends.signal(:hold)
    pick = Server.rope.pick(friends.party_id, friends.turn(), :hold)
    friends.bo.send(pick)
    before = friends.crew_sight()
    friends.bo.send(Server.account.change_name("Cy"))
    expect name_of(friends.bo) == "Cy" and friends.crew_sight() == before
    friends.ann.send(pick)
    expect friends.turn().number == 2
  })
}

test "when everyone changes their name as a descent begins, the explorer is in time or refused" {
  first = each(0..4)
  play(() => {
    friends = ready()
    calls = [
      friends.ann.new_call(Server.underground.begin(friends.party_id, friends.party().plan)),
      friends.ann.new_call(Server.account.change_name("Annika")),
      friends.bo.new_call(Server.account.change_name("Bodhi")),
      friends.cy.new_call(Server.account.change_name("Cyrus")),
    ]

    replies = tasks.map_index(4, i => calls[(first + i) % 4].send())
    is_in_time = replies[3 - first].status() == 200
    expect replies.count(reply => reply.status() == 200) == if is_in_time { 4 } else { 3 }
    expect not friends.is_in_camp()
    expect friends.party().members.map(member => member.name)
      == ["Annika", "Bodhi", if is_in_time { "Cyrus" } else { "Cy" }]
  })
}
