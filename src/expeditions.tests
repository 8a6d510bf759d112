import tasks
import server/scenarios { kill, start, stored_rows }
import ../share/code { sturdy_code }
import ../share/flips { half_wild, mostly_wild, one_of_each }
import ../share/tugs { written }
import ./account { joined }
import ./friends { Friends, gather, ready }
import ./logbook
import ./luck { flipping, rig_lot }
import ./main { play }
import ./parties
import ./roster
import ./underground

with scenarios

test "only the host starts an expedition, in camp, and the cave is then its own" {
  play(() => {
    friends = ready()
    (id, ann) = (friends.party_id, friends.ann)
    call = Server.expeditions.start(id)
    ann.send(Server.planning.choose_cave(id, :maelstrom))
    expect friends.bo.send(call) fails e and e.message == "Only the host can do that."
    expect joined("Mal").send(call) fails e and e.kind is :not_found
    friends.begin()
    expect ann.send(call) fails e
      and e.message == "The descent has begun, so that's locked until it ends."
    friends.call_off()
    expect friends.party().leg is none

    friends.start_expedition(one_of_each)
    for member in [friends.ann, friends.bo, friends.cy] {
      expect member.send(Server.parties.one(id)).leg
        == some(Leg { expedition: 1, stage: :first, waterfall: one_of_each })
    }

    choose = Server.planning.choose_cave(id, :thunder)
    expect ann.send(choose) fails e and e.message == "On an expedition, each leg has its own cave."
    expect ann.send(call) fails e and e.message == "An expedition is already under way."
    expect friends.leg().waterfall == one_of_each

    friends.abandon()
    expect friends.party().leg is none and friends.party().plan.cave == :maelstrom
    ann.send(choose)
  })
}

test "of several starts at the same moment, one is accepted" {
  play(() => {
    friends = gather()
    call = Server.expeditions.start(friends.party_id)
    replies = tasks.map_index(4, _ => friends.ann.post_call(call))
    expect replies.count(reply => reply.status() == 200) == 1 and friends.leg().expedition == 1
  })
}

test "only the host abandons an expedition, and only in camp" {
  play(() => {
    friends = ready()
    friends.start_expedition(one_of_each)
    shown = friends.leg()
    call = Server.expeditions.abandon(friends.party_id, shown)
    expect friends.bo.send(call) fails e and e.message == "Only the host can do that."
    expect joined("Mal").send(call) fails e and e.kind is :not_found
    friends.begin()
    expect friends.ann.send(call) fails e
      and e.message == "The descent has begun, so that's locked until it ends."
    expect friends.leg() == shown and not friends.is_in_camp()
  })
}

test "a late request to abandon doesn't end the next expedition, even with the same waterfall" {
  play(() => {
    friends = gather()
    friends.start_expedition(one_of_each)
    call = Server.expeditions.abandon(friends.party_id, friends.leg())
    friends.ann.send(call)
    changed = "The expedition has just changed, so nothing was abandoned."
    expect friends.ann.send(call) fails e and e.message == changed
    friends.start_expedition(one_of_each)
    expect friends.ann.send(call) fails e and e.message == changed
    expect friends.leg().expedition == 2
  })
}

test "an expedition is deleted with its party" {
  play(() => {
    ann = joined("Ann")
    id = ann.send(Server.parties.start("Just me"))
    ann.send(Server.expeditions.start(id))
    expect stored_rows("expeditions").size == 1
    ann.send(Server.roster.leave(id, is_last: true))
    expect stored_rows("expeditions").is_empty()
  })
}

test "an expedition outlasts a new code, a newcomer, its host and a restart" {
  play(() => {
    (friends, di) = (gather(), joined("Di"))
    id = friends.party_id
    friends.ann.send(Server.planning.choose_cave(id, :maelstrom))
    friends.start_expedition(one_of_each)
    (first, cy_id) = (friends.leg(), friends.id_of("Cy"))
    friends.agree_on(sturdy_code())
    friends.let_in(di)
    friends.ann.send(Server.roster.leave(id))
    kill()
    start([])

    for member in [friends.bo, friends.cy, di] {
      seen = member.send(Server.parties.one(id))
      expect seen.leg == some(first) and seen.plan.cave == :dripstone
    }

    friends.bo.send(Server.planning.name_explorer(id, cy_id))
    shown = friends.bo.send(Server.parties.one(id))
    friends.bo.send(Server.underground.begin(id, shown.plan, leg: shown.leg))
    expect friends.crew_sight().progress.lamp_left == 18
  })
}

test "a descent doesn't begin from a screen that showed another leg or waterfall, or none" {
  play(() => {
    friends = ready()
    single = friends.party()
    friends.start_expedition(one_of_each)
    earlier = friends.party()
    friends.abandon()
    changed = "The plan has just changed. Look it over, and begin again."
    stale = Server.underground.begin(friends.party_id, earlier.plan, leg: earlier.leg)
    expect friends.ann.send(stale) fails e and e.message == changed

    friends.start_expedition([:wild, :steady, :clips, :clips])
    (plan, leg) = (friends.party().plan, friends.leg())
    expect plan == single.plan and plan == earlier.plan
    for shown in [
      single.leg,
      earlier.leg,
      some(Leg { ..leg, waterfall: one_of_each }),
      some(Leg { ..leg, stage: :second }),
    ] {
      expect friends.ann.send(Server.underground.begin(friends.party_id, plan, leg: shown)) fails e
        and e.message == changed
    }

    expect friends.is_in_camp()
    friends.begin()
  })
}

test "a leg's signals come up through its own waterfall" {
  play(() => {
    friends = ready()
    friends.start_expedition(one_of_each)
    friends.begin()
    for aim in 0..12 {
      _ = friends.send_through("--..", flipping(aim))
      expect friends.crew_sight().heard == some(written("--.-"))
      friends.take_action(:hold)
    }
  })
}

test "each leg comes up with its own cave and waterfall, whoever ends the one before" {
  play(() => {
    friends = ready()
    friends.start_expedition(one_of_each)
    rig_lot(:second, half_wild)
    friends.begin()
    expect friends.leg().waterfall == one_of_each
    friends.cy.send(Server.underground.call_off(friends.party_id, 1))
    expect friends.leg() == Leg { expedition: 1, stage: :second, waterfall: half_wild }
    expect friends.party().plan.cave == :thunder

    rig_lot(:third, mostly_wild)
    friends.play_descent("Bo", :won(0))
    expect friends.leg() == Leg { expedition: 1, stage: :third, waterfall: mostly_wild }
    expect friends.party().plan.cave == :maelstrom

    friends.play_descent("Cy", :called_off)
    expect friends.party().leg is none
    friends.ann.send(Server.planning.choose_cave(friends.party_id, :thunder))
  })
}

test "a leg that several people call off at the same moment ends once" {
  play(() => {
    friends = ready()
    friends.start_expedition(one_of_each)
    friends.begin()
    people = [copy friends.ann, copy friends.bo, copy friends.cy]
    _ = tasks.map_index(
      3,
      i => people[i].post_call(Server.underground.call_off(friends.party_id, 1)),
    )
    expect friends.leg().stage is :second and stars(friends) == [0]
  })
}

fn stars(friends: Friends) -> List<Int> {
  friends.party().scorecard?.scores.map(score => score.stars) else panic("camp has no scorecard")
}

test "a party's best is the highest total that it has finished" {
  set_time_limit(2m)
  play(() => {
    friends = ready()
    friends.start_expedition(one_of_each)
    friends.play_descent("Cy", :won(1))
    friends.play_descent("Bo", :called_off)
    expect friends.party().best is none
    friends.play_descent("Cy", :won(0))
    expect stars(friends) == [2, 0, 3] and friends.party().best == some(5)

    friends.start_expedition(one_of_each)
    for explorer in ["Cy", "Bo"] { friends.play_descent(explorer, :won(0)) }
    expect stars(friends) == [3, 3]
    friends.abandon()
    expect friends.party().best == some(5) and friends.party().scorecard is none

    friends.start_expedition(one_of_each)
    friends.play_descent("Cy", :won(0))
    friends.play_descent("Bo", :lost_at_the_bottom)
    lost = friends.ann.send(Server.logbook.report(friends.party_id, 7)).summary
    expect (lost.depth, lost.bumps) == (6, 3)
    friends.play_descent("Cy", :won(1))
    expect stars(friends) == [3, 0, 2] and friends.party().best == some(5)

    friends.start_expedition(one_of_each)
    for bumps, explorer in ["Cy", "Bo", "Cy"] { friends.play_descent(explorer, :won(bumps)) }
    expect stars(friends) == [3, 2, 1] and friends.party().best == some(6)

    // Neither a worse expedition nor a single descent changes it.
    friends.start_expedition(one_of_each)
    for explorer in ["Cy", "Bo", "Cy"] { friends.play_descent(explorer, :called_off) }
    expect stars(friends) == [0, 0, 0]
    friends.play_descent("Cy", :won(0))
    expect friends.party().best == some(6) and friends.party().scorecard is none
  })
}

test "nobody explores two legs running, even if they leave and come back" {
  play(() => {
    friends = ready()
    friends.start_expedition(one_of_each)
    friends.play_descent("Cy", :called_off)
    cys_rest = "Cy explored the last leg, so it's someone else's turn."
    expect friends.begin() fails e and e.message == cys_rest
    friends.cy.send(Server.roster.leave(friends.party_id))
    friends.let_in(friends.cy)
    friends.name_explorer("Cy")
    expect friends.party().hitch == some(cys_rest)
    expect friends.begin() fails e and e.message == cys_rest

    friends.play_descent("Bo", :called_off)
    expect friends.begin() fails e
      and e.message == "Bo explored the last leg, so it's someone else's turn."
    friends.play_descent("Cy", :called_off)

    if each(true, false) { friends.start_expedition(one_of_each) }
    friends.play_descent("Cy", :called_off)
  })
}

test "whoever explored the last leg of an abandoned expedition may go straight down again" {
  play(() => {
    friends = ready()
    friends.start_expedition(one_of_each)
    friends.play_descent("Cy", :called_off)
    friends.abandon()
    if each(true, false) { friends.start_expedition(one_of_each) }
    friends.play_descent("Cy", :called_off)
  })
}
