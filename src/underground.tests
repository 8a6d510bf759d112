import test_tabs { css }
import server/scenarios { wait }
import ../share/code { Code, sturdy_code }
import ./account { joined }
import ./friends { form_party, Friends, gather, ready, set_off }
import ./logbook
import ./main { play }
import ./planning
import ./roster
import ./parties

with scenarios

test "a descent needs a crew, four different patterns and an explorer" {
  play(() => {
    ann = joined("Solo")
    alone = ann.send(Server.parties.start("Just me"))
    expect ann.send(Server.underground.begin(alone, Plan {})) fails e
      and e.message == "Invite at least one friend, so that there's someone to hold the rope."

    friends = gather()
    friends.agree_on(Code { ..sturdy_code(), right: sturdy_code().hold })
    expect friends.begin() fails e and e.message == "Hold and Swing right have the same pattern."
    friends.agree_on(sturdy_code())
    expect friends.begin() fails e and e.message == "Nobody has been named as the explorer yet."
  })
}

test "only the host begins a descent, and only once" {
  play(() => {
    friends = ready()
    call = Server.underground.begin(friends.party_id, friends.party().plan)
    expect friends.cy.send(call) fails e and e.message == "Only the host can do that."
    friends.ann.send(call)
    expect friends.ann.send(call) fails e and e.message == "The descent has already begun."
  })
}

test "a host doesn't lock in a tug that was changed while their press was on its way"
    with test_tabs {
  play(() => {
    friends = ready()
    tab = friends.ann.open_tab(friends.address())
    tab.set_network(:late_request(2s))
    tab.click("Begin the descent")
    friends.bo.send(Server.planning.set_tug(friends.party_id, :hold, 0, :long))
    wait(3s)
    expect tab.has_text(css("body"), "The plan has just changed.")
    friends.bo.send(Server.planning.set_tug(friends.party_id, :hold, 0, :short))
  })
}

test "the code, the explorer and the cave lock when the descent begins" {
  play(() => {
    friends = set_off()
    (id, plan) = (friends.party_id, friends.party().plan)
    for call in [
      Server.planning.set_tug(id, :lower, 0, :long),
      Server.planning.name_explorer(id, friends.id_of("Bo")),
      Server.planning.choose_cave(id, :maelstrom),
    ] {
      expect friends.ann.send(call) fails e
        and e.message == "The descent has begun, so that's locked until it ends."
    }

    expect friends.party().plan == plan
  })
}

test "neither the explorer nor the last of the crew can leave during a descent" {
  play(() => {
    friends = set_off()
    leave = Server.roster.leave(friends.party_id)
    stranded = "The explorer is still on the rope. Call off the descent first."
    expect friends.cy.send(leave) fails e and e.message == stranded
    expect friends.ann.send(Server.roster.remove(friends.party_id, friends.id_of("Cy"))) fails e
      and e.message == stranded
    friends.bo.send(leave)
    expect friends.ann.send(leave) fails e and e.message == stranded
  })
}

test "only the explorer is sent the shaft, and a latecomer joins the crew" {
  play(() => {
    friends = set_off()
    (look, di) = (Server.underground.look(friends.party_id), joined("Di"))
    expect di.send(look) fails e and e.kind is :not_found
    friends.let_in(di)
    expect friends.cy.post_call(look).contains("gaps")
    for member in [copy friends.ann, copy friends.bo, di] {
      expect member.send(look) is :crew(_) and not member.post_call(look).contains("gaps")
    }
  })
}

test "anyone in the party can call off a descent, which unlocks the code" {
  play(() => {
    friends = set_off()
    call_off = Server.underground.call_off(friends.party_id, 1)
    expect joined("Mal").send(call_off) fails e and e.kind is :not_found
    friends.bo.send(call_off)
    expect friends.cy.send(call_off) fails e and e.message == "The descent is over."
    friends.agree_on(sturdy_code())

    friends.begin()
    expect friends.cy.send(call_off) fails e
      and e.message == "That descent is over, and another has begun."
  })
}

test "a host can't fill the server by beginning descents and calling them off" {
  play(() => {
    friends = ready()
    for number in 1..=120 {
      friends.begin()
      friends.bo.send(Server.underground.call_off(friends.party_id, number))
    }

    expect friends.begin() fails e
      and e.message == "You've begun 120 descents within an hour. Rest a while, and try again."
    wait(61m)
    friends.begin()
  })
}

// Ends a descent that has just begun.
fn cut_short(friends: Friends, is_lost: Bool) {
  if is_lost {
    friends.lose_at_the_top()
  } else {
    friends.cy.send(Server.underground.call_off(friends.party_id, friends.turn().descent))
  }
}

test "a host adds 120 descents an hour to the logbooks, however they're spread or ended" {
  set_time_limit(3m)
  (party_count, is_lost) = each((1, true), (2, false), (7, false))
  play(() => {
    first = ready()
    var hosted: List<Friends> = [copy first]
    for _ in 1..party_count {
      friends = form_party("More moles", first.ann, first.bo, first.cy)
      friends.plan_for("Cy")
      hosted.push(friends)
    }

    for attempt in 0..130 {
      friends = hosted[attempt % party_count]
      friends.begin() catch _ { continue }
      cut_short(friends, is_lost)
    }

    expect hosted.sum(it => it.ann.send(Server.logbook.list(it.party_id)).size) == 120

    // Another host has an allowance of their own.
    first.ann.send(Server.roster.leave(first.party_id))
    plan = first.bo.send(Server.parties.one(first.party_id)).plan
    first.bo.send(Server.underground.begin(first.party_id, plan))
  })
}

test "friends who begin a descent every 40 seconds for three hours are never held up" {
  set_time_limit(2m)
  play(() => {
    friends = ready()
    for _ in 0..270 {
      friends.begin()
      cut_short(friends, is_lost: false)
      wait(40s)
    }
  })
}
