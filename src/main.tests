// Scenes run the real main on a simulated network, disk and clock.
import server/scenarios
import ./helpers { Crew, lined_up }
import ./hosting
import ./lobby

// Runs a scene on the server as it ships, with its shuffled deck and its usual limit on calls.
pub fn play_shuffled(scene: fn()) { scenarios.run(main, scene) }

// The other scenes stack the deck. If the real one repeated itself, everyone would know the hands.
test "the real server shuffles for each deal" with scenarios {
  play_shuffled(() => {
    players = lined_up(["Ann", "Bo", "Cy"]).players
    var hands = Set<List<Int>>()
    for _ in 0..3 {
      crew = Crew { code: players[0].send(Server.hosting.host()), players }
      for player in players { player.send(Server.lobby.join(crew.code)) }
      crew.deal()
      for seat in 0..3 { hands.add(crew.sight(seat).hand.map(card => Int(card))) }
    }

    expect hands.size == 9
  })
}
