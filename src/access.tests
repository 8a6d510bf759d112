import server/access_test { Customer }
import server/request_search
import server/scenarios { wait }
import ./account { joined }
import ./expeditions
import ./friends { form_party, Friends }
import ./main { play }
import ./roster
import ./rope
import ./underground

// This fails if a user can see or change what's another's. It finds each export by itself.
test "each route keeps users apart" with scenarios {
  set_time_limit(5m)
  access_test.run(play, set_up_users, [
    :shared("/_calls/account/join"),
    :shared("/_calls/reset/*"),

    // An invitation works for whoever has it.
    :shared("/_calls/roster/preview"),
    :shared("/_calls/roster/join"),
  ])
}

// This is called for each of two users, on one server.
fn set_up_users(name: Str) -> Customer {
  (user, signed_out) = (joined(name), joined("old-{name}"))
  expect signed_out.post("/_calls/sign_out", "").status() == 204
  friends = form_party("The {name} party", user, joined("bo-{name}"), joined("cy-{name}"))
  leaver = joined("left-{name}")
  friends.let_in(leaver)
  friends.plan_for("cy-{name}")
  play_every_move(friends)
  remove = Server.roster.remove(friends.party_id, friends.id_of("left-{name}"))
  Customer {
    people: [copy user, friends.cy],
    refused: [(signed_out, "/_calls/account/my_name")],
    leavers: [(leaver, user.new_call(remove))],
  }
}

// This leaves one descent in the logbook, and a leg waiting for the crew.
fn play_every_move(friends: Friends) {
  friends.ann.send(Server.expeditions.start(friends.party_id))
  friends.abandon()
  friends.begin()
  friends.signal(:hold)
  friends.ann.send(Server.rope.pick(friends.party_id, friends.turn(), :hold))
  wait(20s)
  friends.ann.send(Server.rope.haul(friends.party_id, friends.turn(), :hold))
  friends.ann.send(Server.underground.call_off(friends.party_id, 1))
  friends.ann.send(Server.expeditions.start(friends.party_id))
  friends.begin()
  friends.signal(:lower)
}

test "no request breaks a rule" (seed: request_search.Seed) with scenarios {
  set_time_limit(5m)
  request_search.run(play, seed, set_up_users)
}
