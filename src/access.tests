import server/access_test { Customer }
import server/request_search
import server/scenarios { wait }
import ./account { joined }
import ./expeditions
import ./friends { Friends }
import ./main { play }
import ./parties
import ./roster
import ./rope
import ./underground

// This fails if a user can see or change what's another's. It finds each export by itself.
test "each route keeps users apart" with scenarios {
  set_time_limit(5m)
  access_test.run(play, set_up_users, [
    :shared("/_calls/account/join"),
    :shared("/_calls/reset/*"),

    // An invitation works for whoever has it.
    :shared("/_calls/roster/preview"),
    :shared("/_calls/roster/join"),
  ])
}

// This is called for each of two users, on one server.
fn set_up_users(name: Str) -> Customer {
  (user, signed_out) = (joined(name), joined("old-{name}"))
  expect signed_out.post("/_calls/sign_out", "").status() == 204
  (explorer, mate, leaver) = (joined("cy-{name}"), joined("bo-{name}"), joined("left-{name}"))
  party_id = user.send(Server.parties.start("The {name} party"))
  friends = Friends { party_id, ann: copy user, bo: copy mate, cy: copy explorer }
  for newcomer in [copy explorer, mate, copy leaver] { friends.let_in(newcomer) }
  friends.plan_for("cy-{name}")
  play_every_move(friends)
  remove = Server.roster.remove(party_id, friends.id_of("left-{name}"))
  Customer {
    people: [copy user, explorer],
    refused: [(signed_out, "/_calls/account/my_name")],
    leavers: [(leaver, user.new_call(remove))],
  }
}

// This leaves one descent in the logbook, and a leg waiting for the crew.
fn play_every_move(friends: Friends) {
  friends.ann.send(Server.expeditions.start(friends.party_id))
  friends.abandon()
  friends.begin()
  friends.signal(:hold)
  friends.ann.send(Server.rope.pick(friends.party_id, friends.turn(), :hold))
  wait(20s)
  friends.ann.send(Server.rope.haul(friends.party_id, friends.turn(), :hold))
  friends.ann.send(Server.underground.call_off(friends.party_id, 1))
  friends.ann.send(Server.expeditions.start(friends.party_id))
  friends.begin()
  friends.signal(:lower)
}

test "no request breaks a rule" (seed: request_search.Seed) with scenarios {
  set_time_limit(5m)
  request_search.run(play, seed, set_up_users)
}
