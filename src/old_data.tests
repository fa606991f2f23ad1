// Stores that older builds saved. Each is a folder of old_data/, and has the game that's set out in
// stacked_deck.tests.
//
// - before_returns/ has the types of saved/0002, from a build that allowed any nickname. A person
//   called Amp is in Ann's place, Cy has played a 7, and Bo has stepped away.
// - before_water/ has the types of saved/0004, and the game three times over: lost, under way after
//   a drop with 2, 3 and 8, and not yet dealt.
// - before_records/ has the types of saved/0006, and just the lost game.
import test_tabs { css }
import server/scenarios { TestClient, anonymous, as_user, start, wait, write_file }
import ./helpers { Crew, refusal, shown, shows_water, signed_in }
import ./hosting
import ./lobby
import ./main

with scenarios

const old_files = embed "old_data/"

// `age` is how long the store lies unused. Each scene numbers its calls' idempotency keys alike, so
// the saved ones have to expire first. But Amp's gig has to be under a day old, to count as recent.
table OldStore   | host: Str | age: Duration {
  before_returns | "Amp"     | 1s
  before_water   | "Ann"     | 720h
  before_records | "Ann"     | 720h
}

// Starts today's server on an old store, and runs a scene with the crew of one of its gigs.
fn play_from(store: OldStore, code: Str, scene: fn(Crew)) {
  scenarios.run(main.main, autostart: false, settings: ["CALLS_PER_SECOND=100000"], () => {
    for (path, bytes) in old_files {
      if path.strip_prefix("{store.name}/") is some(name) { write_file("data/{name}", bytes) }
    }

    wait(store.age)
    start([])
    scene(Crew { code, players: [store.host, "Bo", "Cy", "Di"].map(name => signed_in(name)) })
  })
}

// ## From before returns were counted

test "a gig that an older build saved plays on, with one return in its attempt" {
  play_from(:before_returns, "896R39", crew => {
    (amp, bo) = (crew.players[0], crew.players[1])
    expect crew.sight(0).hand == [1, 2, 2, 5, 8] and crew.sight(2).face_down == 7
    bo.send(crew.coming_back())
    bo.send(crew.playing(6))
    bo.send(crew.stepping_away())
    expect refusal(bo, crew.coming_back()) == "You've already come back once during this lift."
    amp.send(crew.playing(5))
    expect crew.sight(0).place == 1
  })
}

test "a gig that an older build saved counts toward its host's 100" {
  play_from(:before_returns, "896R39", crew => {
    told = List.filled_by(100, _ => refusal(crew.players[0], Server.hosting.host()))
    expect told[..99].all(it => it is none)
    expect told[99] == "You've hosted 100 gigs in the last day. Try again later."
  })
}

test "an older account that's named Amp still signs in, hosts and plays" {
  play_from(:before_returns, "896R39", old_crew => {
    amp = old_crew.players[0]
    crew = Crew { code: amp.send(Server.hosting.host()), players: [amp] }
    for _ in 0..2 { amp.send(Server.lobby.add_roadie(crew.code)) }
    expect crew.names() == ["Amp", "Amp", "Fuzz"]
    crew.deal()
    amp.send(crew.playing(crew.sight(0).hand[0]))
    wait(10s)
    expect crew.sight(0).outcomes.size == 1
  })
}

// ## From before there was water

test "a game from before there was water plays on, and its drops bring none" with test_tabs {
  play_from(:before_water, "V8GXJS", crew => {
    expect crew.sight(2).hand == [1, 2, 3, 7] and crew.sight(2).lives == 2
    crew.lift([1, 1, 1])
    expect refusal(crew.players[0], crew.drinking()) == "The crew has no water."
    crew.lift([5, 6, 3])
    expect crew.sight(0).place == 1 and not shows_water(crew.tab(1))
  })
}

test "an ending from before there was water gives each drop's best" with test_tabs {
  play_from(:before_water, "896R39", crew => {
    ann = crew.tab(0)
    expect shown(ann, ".stats .waste") == "46" and ann.is_visible("of 60 spent")
    expect ann.texts(css(".best"))
      == ["Their best was 22.", "Their best was 17.", "Their best was 10. Hopeless"]
    expect not shows_water(ann)

    encore = Crew { ..crew, code: crew.players[0].send(Server.hosting.encore(crew.code)) }
    expect encore.bill().bottles_per_drop == 0
  })
}

test "games from before there was water count toward a record, whether ended or under way" {
  play_from(:before_water, "V8GXJS", crew => {
    expect crew.record(0) == [2, 1, 0, 3, 4] and crew.record(1) == [5, 1, 0, 23, 46]
    expect crew.record(3) == [3, 0, 0, 20, 42]
    crew.lift([1, 1, 1])
    crew.lift([2, 2, 2])
    expect crew.record(0) == [4, 1, 0, 6, 26] and crew.record(1) == [7, 1, 0, 26, 68]
  })
}

test "a lobby from before there was water has no bottles, until its host picks some" {
  play_from(:before_water, "RZ79ZP", crew => {
    expect crew.bill().bottles_per_drop == 0
    crew.players[0].send(Server.lobby.choose_water(crew.code, 1))
    crew.deal()
    expect crew.sight(0).bottles_per_drop == 1
  })
}

// ## From before there were records

test "a gig that was saved before there were records counts toward them" {
  play_from(:before_records, "896R39", crew => {
    expect crew.record(0) == [1, 1, 0, 1, 4] and crew.record(1) == [4, 1, 0, 20, 46]
  })
}
