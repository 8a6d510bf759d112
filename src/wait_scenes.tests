// Scenes of the crew's 20 seconds, while people come and go.
import tasks
import test_tabs { css }
import server/scenarios { becomes_true, kill, start, TestClient, wait }
import ../share/code { Action }
import ./account { joined }
import ./descent { TurnId }
import ./friends { Friends }
import ./main { play }
import ./parties
import ./rope
import ./roster

with scenarios

const first_turn = TurnId { descent: 1, number: 1 }
const too_soon = "Give the crew a little longer to agree."

// Bo hosts a party whose explorer is Ann. Once she has sent a pattern, its crew is Bo, Cy and the
// others who are given.
fn signalled_to(bo: TestClient, cy: TestClient, others: [TestClient]) -> Friends {
  ann = joined("Ann")

  // Friends calls its host `ann`, one of its crew `bo`, and its explorer `cy`.
  friends = Friends { party_id: bo.send(Server.parties.start("Moles")), ann: bo, bo: cy, cy: ann }
  for newcomer in [ann, cy] + others { friends.let_in(newcomer) }
  friends.plan_for("Ann")
  friends.begin()
  friends.signal(:hold)
  friends
}

fn pick(friends: Friends, member: TestClient, choice: Action) {
  member.send(Server.rope.pick(friends.party_id, first_turn, choice))
}

fn haul(friends: Friends, member: TestClient, choice: Action) {
  member.send(Server.rope.haul(friends.party_id, first_turn, choice))
}

fn actions_taken(friends: Friends) -> List<Action> {
  friends.crew_sight().past.map(turn => turn.taken)
}

test "someone who is outvoted can't take the rope by leaving and coming back" with test_tabs {
  play(() => {
    (bo, cy, di) = (joined("Bo"), joined("Cy"), joined("Di"))
    friends = signalled_to(bo, cy, [di, joined("Ed"), joined("Flo")])
    for member in [bo, cy] { pick(friends, member, :left) }
    pick(friends, di, :lower)

    wait(25s)
    expect haul(friends, di, :lower) fails _
    di.send(Server.roster.leave(friends.party_id))
    friends.let_in(di)
    pick(friends, di, :lower)
    (bos_tab, dis_tab) = (bo.open_tab(friends.address()), di.open_tab(friends.address()))
    expect haul(friends, di, :lower) fails e and e.message == too_soon
    expect dis_tab.texts(css(".option[aria-pressed=true] .action-name")) == ["Lower"]
    expect not dis_tab.is_visible("Lower without waiting")

    wait(5s)
    for member in [bo, cy] { pick(friends, member, :left) }
    wait(14s)
    expect haul(friends, bo, :left) fails e and e.message == too_soon
    expect not bos_tab.is_visible("Swing left without waiting")

    wait(1s)
    expect haul(friends, di, :lower) fails e
      and e.message == "You can only haul on your own pick, and not if another has more hands."
    haul(friends, bo, :left)
    expect actions_taken(friends) == [:left]
  })
}

test "a removal starts the wait again, and a majority doesn't have to wait" {
  play(() => {
    (bo, cy, di) = (joined("Bo"), joined("Cy"), joined("Di"))
    friends = signalled_to(bo, cy, [di, joined("Ed"), joined("Flo")])
    wait(25s)
    bo.send(Server.roster.remove(friends.party_id, friends.id_of("Flo")))

    wait(1s)
    for member in [bo, cy] { pick(friends, member, :hold) }
    expect haul(friends, bo, :hold) fails e and e.message == too_soon

    wait(1s)
    pick(friends, di, :hold)
    expect actions_taken(friends) == [:hold]
  })
}

test "joining neither drops a pick nor starts the wait again" {
  play(() => {
    (bo, ed) = (joined("Bo"), joined("Ed"))
    friends = signalled_to(bo, joined("Cy"), [joined("Di")])
    pick(friends, bo, :left)
    wait(15s)
    friends.let_in(ed)
    expect friends.crew_sight().picks.map(it => it.choice) == [:left]

    wait(5s)
    haul(friends, bo, :left)
    expect actions_taken(friends) == [:left]
  })
}

test "a new invitation neither drops a pick nor starts the wait again" {
  play(() => {
    (bo, cy) = (joined("Bo"), joined("Cy"))
    friends = signalled_to(bo, cy, [joined("Di")])
    pick(friends, cy, :right)
    wait(10s)
    bo.send(Server.roster.renew_invitation(friends.party_id))
    expect friends.crew_sight().picks.map(it => it.choice) == [:right]

    wait(10s)
    haul(friends, cy, :right)
    expect actions_taken(friends) == [:right]
  })
}

test "each departure starts the wait again, even across a restart, and then a haul is offered"
    with test_tabs {
  play(() => {
    (bo, di, ed) = (joined("Bo"), joined("Di"), joined("Ed"))
    friends = signalled_to(bo, joined("Cy"), [di, ed])
    tab = bo.open_tab(friends.address())
    for leaver in [di, ed] {
      pick(friends, bo, :left)
      expect becomes_true(25s, () => tab.is_visible("Swing left without waiting"))
      leaver.send(Server.roster.leave(friends.party_id))
      kill()
      start([])
      pick(friends, bo, :left)
      wait(19s)
      expect tab.texts(css(".option[aria-pressed=true] .action-name")) == ["Swing left"]
      expect not tab.is_visible("Swing left without waiting")
    }

    wait(4s)
    tab.click("Swing left without waiting")
    expect actions_taken(friends) == [:left]
  })
}

test "a haul that races a departure either comes first or is refused" {
  haul_place = each(0, 1)
  play(() => {
    (bo, di) = (joined("Bo"), joined("Di"))
    friends = signalled_to(bo, joined("Cy"), [di])
    pick(friends, bo, :left)
    wait(20s)
    replies = tasks.map_index(2, i => if i == haul_place {
      bo.post_call(Server.rope.haul(friends.party_id, first_turn, :left))
    } else {
      di.post_call(Server.roster.leave(friends.party_id))
    })

    expect replies[1 - haul_place].status() == 200
    if replies[haul_place].status() == 200 {
      expect actions_taken(friends) == [:left]
    } else {
      expect replies[haul_place].contains(too_soon) and actions_taken(friends).is_empty()
    }
  })
}
