// These try every route, for a way into another's data or a way to break a rule. The tests that no
// card is given away are in privacy.tests.
import server/access_test { Customer }
import server/request_search
import server/scenarios { TestClient, anonymous, wait }
import ./helpers { Crew, four_friends, joined }
import ./lobby
import ./playing
import ./stacked_deck { play_stacked }
import ./covering
import ./hosting

with scenarios

// This fails if a player can see or change what's another's. It finds each export by itself.
test "each route keeps users apart" {
  set_time_limit(5m)
  access_test.run(play_stacked, set_up_users, [
    :shared("/_calls/account/sign_up"),
    // A gig's code is an invitation, which works for whoever has it.
    :shared_input("/_calls/gigs/open /_calls/lobby/join", "code"),
  ])
}

// This is called for each of two users, on one server.
fn set_up_users(name: Str) -> Customer {
  (user, friend, signed_out) = (joined(name), joined("pal-{name}"), joined("old-{name}"))
  expect signed_out.post("/_calls/sign_out", "").status() == 204

  friend.send(Server.lobby.leave(ready_gig(user, friend)))
  _ = ready_gig(user, friend)
  code = ready_gig(user, friend)
  Crew { code, players: [user, friend] }.deal()
  user.send(Server.playing.announce(code, 0, :fresh))
  user.send(Server.playing.play_card(code, 0, 5))

  thirsty = Crew { code: ready_gig(user, friend), players: [user, friend] }
  thirsty.deal()
  for player in thirsty.players { player.send(thirsty.playing(1)) }
  wait(5s)
  user.send(thirsty.drinking())

  abandoned = Crew { code: ready_gig(user, friend), players: [user, friend] }
  abandoned.deal()
  user.send(abandoned.stepping_away())
  wait(1m)
  user.send(Server.covering.send_roadie(abandoned.code, 1))

  wait(1m)
  _ = user.send(Server.hosting.encore(abandoned.code))
  user.send(Server.covering.send_roadie(code, 1))
  Customer { people: [user, friend], refused: [(signed_out, "/_calls/account/my_name")] }
}

fn ready_gig(host: TestClient, friend: TestClient) -> Text {
  code = host.send(Server.hosting.host())
  friend.send(Server.lobby.join(code))
  host.send(Server.lobby.add_roadie(code))
  host.send(Server.lobby.move(code, "roadie-Amp", none))
  code
}

test "no request breaks a rule or panics" (seed: request_search.Seed) {
  set_time_limit(5m)
  request_search.run(play_stacked, seed, set_up_users)
}
