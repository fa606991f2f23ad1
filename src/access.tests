import server/access_test { Customer }
import server/request_search
import server/scenarios { TestClient, anonymous, wait }
import server/two_worlds
import ./helpers { Crew, four_friends, joined }
import ./lobby
import ./playing
import ./stacked_deck { play_stacked }
import ./covering
import ./hosting

with scenarios

// This fails if a player can see or change what's another's. It finds each export by itself.
test "each route keeps users apart" {
  set_time_limit(5m)
  access_test.run(play_stacked, set_up_users, [
    :shared("/_calls/account/sign_up"),
    // A gig's code is an invitation, which works for whoever has it.
    :shared_input("/_calls/gigs/open /_calls/lobby/join", "code"),
  ])
}

// This is called for each of two users, on one server.
fn set_up_users(name: Str) -> Customer {
  (user, friend, signed_out) = (joined(name), joined("pal-{name}"), joined("old-{name}"))
  expect signed_out.post("/_calls/sign_out", "").status() == 204

  friend.send(Server.lobby.leave(ready_gig(user, friend)))
  _ = ready_gig(user, friend)
  code = ready_gig(user, friend)
  Crew { code, players: [user, friend] }.deal()
  user.send(Server.playing.announce(code, 0, :fresh))
  user.send(Server.playing.play_card(code, 0, 5))

  thirsty = Crew { code: ready_gig(user, friend), players: [user, friend] }
  thirsty.deal()
  for player in thirsty.players { player.send(thirsty.playing(1)) }
  wait(5s)
  user.send(thirsty.drinking())

  abandoned = Crew { code: ready_gig(user, friend), players: [user, friend] }
  abandoned.deal()
  user.send(abandoned.stepping_away())
  wait(1m)
  user.send(Server.covering.send_roadie(abandoned.code, 1))

  wait(1m)
  _ = user.send(Server.hosting.encore(abandoned.code))
  user.send(Server.covering.send_roadie(code, 1))
  Customer { people: [user, friend], refused: [(signed_out, "/_calls/account/my_name")] }
}

fn ready_gig(host: TestClient, friend: TestClient) -> Text {
  code = host.send(Server.hosting.host())
  friend.send(Server.lobby.join(code))
  host.send(Server.lobby.add_roadie(code))
  host.send(Server.lobby.move(code, "roadie-Amp", none))
  code
}

// This plays a scene twice, changing only Bo's card. Then the others make every call that the
// server has, and it fails if any reply differs. The lift is unfinished, or held, or was dropped.
test "nobody can tell which card someone else has played" {
  set_time_limit(5m)
  others_cards: List<(Int, Int)> = each([(0, 5)], [(0, 5), (2, 7)], [(0, 1), (2, 1)])
  two_worlds.run(play_stacked, worlds => {
    crew = four_friends()
    [ann, bo, cy, di] = crew.players else panic("there are four")
    _ = worlds.secretly_either(
      owner: bo,
      outsiders: [ann, cy, di, joined("Mal"), anonymous()],
      () => bo.post_call(crew.playing(3)),
      () => bo.post_call(crew.playing(9)),
    )

    for (seat, card) in others_cards { crew.players[seat].send(crew.playing(card)) }
  })
}

test "someone who only has the code learns nothing of a game, even once it has ended" {
  set_time_limit(5m)
  two_worlds.run(play_stacked, worlds => {
    crew = four_friends()
    _ = worlds.secretly(owner: crew.players[0], outsiders: [joined("Mal"), anonymous()], () => {
      crew.lift([1, 1, 1])
      crew.lift([2, 2, 2])
      for seat in 1..=2 { crew.players[seat].send(crew.playing(3)) }
      crew.players[0].post_call(crew.playing(5))
    })
  })
}

test "no request breaks a rule or panics" (seed: request_search.Seed) {
  set_time_limit(5m)
  request_search.run(play_stacked, seed, set_up_users)
}
