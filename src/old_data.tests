// The folder old_data/ has a store whose types are those of saved/0002, from a scene on a build
// that allowed any nickname. It holds the game in stacked_deck.tests, with a person called Amp in
// Ann's place. Cy has played a 7, and Bo has stepped away.
import server/scenarios { TestClient, anonymous, as_user, start, wait, write_file }
import ./account
import ./helpers { Crew, refusal }
import ./hosting
import ./lobby
import ./main

with scenarios

const saved_files = embed "old_data/"

fn signed_in(name: Str) -> TestClient {
  as_user(name).with_login(anonymous().post_call(Server.account.sign_in(name, "a-password")))
}

fn play(scene: fn(Crew)) {
  scenarios.run(main.main, autostart: false, settings: ["CALLS_PER_SECOND=100000"], () => {
    for (name, bytes) in saved_files { write_file("data/{name}", bytes) }
    wait(1s)
    start([])
    scene(Crew { code: "896R39", players: ["Amp", "Bo", "Cy", "Di"].map(name => signed_in(name)) })
  })
}

test "a gig that an older build saved plays on, with one return in its attempt" {
  play(crew => {
    (amp, bo) = (crew.players[0], crew.players[1])
    expect crew.sight(0).hand == [1, 2, 2, 5, 8] and crew.sight(2).face_down == 7
    bo.send(crew.coming_back())
    bo.send(crew.playing(6))
    bo.send(crew.stepping_away())
    expect refusal(bo, crew.coming_back()) == "You've already come back once during this lift."
    amp.send(crew.playing(5))
    expect crew.sight(0).place == 1
  })
}

test "a gig that an older build saved counts toward its host's 100" {
  play(crew => {
    told = List.filled_by(100, _ => refusal(crew.players[0], Server.hosting.host()))
    expect told[..99].all(it => it is none)
    expect told[99] == "You've hosted 100 gigs in the last day. Try again later."
  })
}

test "an older account that's named Amp still signs in, hosts and plays" {
  play(old_crew => {
    amp = old_crew.players[0]
    crew = Crew { code: amp.send(Server.hosting.host()), players: [amp] }
    for _ in 0..2 { amp.send(Server.lobby.add_roadie(crew.code)) }
    expect crew.names() == ["Amp", "Amp", "Fuzz"]
    crew.deal()
    amp.send(crew.playing(crew.sight(0).hand[0]))
    wait(10s)
    expect crew.sight(0).outcomes.size == 1
  })
}
