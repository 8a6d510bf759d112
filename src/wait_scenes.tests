// Scenes of the crew's 20 seconds, while people come and go.
import tasks
import test_tabs { css }
import server/scenarios { becomes_true, kill, start, TestClient, wait }
import ../share/code { Action }
import ./account { joined }
import ./descent { TurnId }
import ./friends { Friends, ready }
import ./main { play }
import ./rope
import ./roster

with scenarios

const first_turn = TurnId { descent: 1, number: 1 }
const too_soon = "Give the crew a little longer to agree."

// Cy has sent a pattern to a crew of Ann, Bo and these others.
fn signalled_to(others: [TestClient]) -> Friends {
  friends = ready()
  for newcomer in others { friends.let_in(newcomer) }
  friends.begin()
  friends.signal(:hold)
  friends
}

fn pick(friends: Friends, member: TestClient, choice: Action) {
  member.send(Server.rope.pick(friends.party_id, first_turn, choice))
}

fn haul(friends: Friends, member: TestClient, choice: Action) {
  member.send(Server.rope.haul(friends.party_id, first_turn, choice))
}

fn actions_taken(friends: Friends) -> List<Action> {
  friends.crew_sight().past.map(turn => turn.taken)
}

test "someone who is outvoted can't take the rope by leaving and coming back" with test_tabs {
  play(() => {
    di = joined("Di")
    friends = signalled_to([di, joined("Ed"), joined("Flo")])
    for member in [friends.ann, friends.bo] { pick(friends, member, :left) }
    pick(friends, di, :lower)

    wait(25s)
    expect haul(friends, di, :lower) fails _
    di.send(Server.roster.leave(friends.party_id))
    friends.let_in(di)
    pick(friends, di, :lower)
    (anns_tab, dis_tab) = (friends.ann.open_tab(friends.address()), di.open_tab(friends.address()))
    expect haul(friends, di, :lower) fails e and e.message == too_soon
    expect dis_tab.texts(css(".option[aria-pressed=true] .action-name")) == ["Lower"]
    expect not dis_tab.is_visible("Lower without waiting")

    wait(5s)
    for member in [friends.ann, friends.bo] { pick(friends, member, :left) }
    wait(14s)
    expect haul(friends, friends.ann, :left) fails e and e.message == too_soon
    expect not anns_tab.is_visible("Swing left without waiting")

    wait(1s)
    expect haul(friends, di, :lower) fails e
      and e.message == "You can only haul on your own pick, and not if another has more hands."
    haul(friends, friends.ann, :left)
    expect actions_taken(friends) == [:left]
  })
}

test "a removal starts the wait again, and a majority doesn't have to wait" {
  play(() => {
    di = joined("Di")
    friends = signalled_to([di, joined("Ed"), joined("Flo")])
    wait(25s)
    friends.ann.send(Server.roster.remove(friends.party_id, friends.id_of("Flo")))

    wait(1s)
    for member in [friends.ann, friends.bo] { pick(friends, member, :hold) }
    expect haul(friends, friends.ann, :hold) fails e and e.message == too_soon

    wait(1s)
    pick(friends, di, :hold)
    expect actions_taken(friends) == [:hold]
  })
}

test "joining neither drops a pick nor starts the wait again" {
  play(() => {
    (friends, ed) = (signalled_to([joined("Di")]), joined("Ed"))
    pick(friends, friends.ann, :left)
    wait(15s)
    friends.let_in(ed)
    expect friends.crew_sight().picks.map(it => it.choice) == [:left]

    wait(5s)
    haul(friends, friends.ann, :left)
    expect actions_taken(friends) == [:left]
  })
}

test "a new invitation neither drops a pick nor starts the wait again" {
  play(() => {
    friends = signalled_to([joined("Di")])
    pick(friends, friends.bo, :right)
    wait(10s)
    friends.ann.send(Server.roster.renew_invitation(friends.party_id))
    expect friends.crew_sight().picks.map(it => it.choice) == [:right]

    wait(10s)
    haul(friends, friends.bo, :right)
    expect actions_taken(friends) == [:right]
  })
}

test "each departure starts the wait again, even across a restart, and then a haul is offered"
    with test_tabs {
  play(() => {
    (di, ed) = (joined("Di"), joined("Ed"))
    friends = signalled_to([di, ed])
    tab = friends.ann.open_tab(friends.address())
    for leaver in [di, ed] {
      pick(friends, friends.ann, :left)
      expect becomes_true(25s, () => tab.is_visible("Swing left without waiting"))
      leaver.send(Server.roster.leave(friends.party_id))
      kill()
      start([])
      pick(friends, friends.ann, :left)
      wait(19s)
      expect tab.texts(css(".option[aria-pressed=true] .action-name")) == ["Swing left"]
      expect not tab.is_visible("Swing left without waiting")
    }

    wait(4s)
    tab.click("Swing left without waiting")
    expect actions_taken(friends) == [:left]
  })
}

test "a haul that races a departure either comes first or is refused" {
  haul_place = each(0, 1)
  play(() => {
    di = joined("Di")
    friends = signalled_to([di])
    pick(friends, friends.ann, :left)
    wait(20s)
    replies = tasks.map_index(2, i => if i == haul_place {
      friends.ann.post_call(Server.rope.haul(friends.party_id, first_turn, :left))
    } else {
      di.post_call(Server.roster.leave(friends.party_id))
    })

    expect replies[1 - haul_place].status() == 200
    if replies[haul_place].status() == 200 {
      expect actions_taken(friends) == [:left]
    } else {
      expect replies[haul_place].contains(too_soon) and actions_taken(friends).is_empty()
    }
  })
}
