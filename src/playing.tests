import tasks
import server/scenarios { kill, start, wait }
import ./helpers { four_friends, joined, lined_up, refusal }
import ./lobby
import ./stacked_deck { play_stacked }

with scenarios

test "only the host deals, to three or more, and only once" {
  play_stacked(() => {
    crew = lined_up(["Ann", "Bo"])
    ann = crew.players[0]
    expect refusal(ann, Server.playing.play_card(crew.code, 0, 1))
      == "The cards haven't been dealt yet."
    expect refusal(ann, crew.dealing())
      == "It takes three to carry a surfer. Invite a friend, or add a roadie."
    joined("Cy").send(Server.lobby.join(crew.code))
    dealing = crew.dealing()
    expect refusal(crew.players[1], dealing) == "Only the host can do that."
    ann.send(dealing)
    expect refusal(ann, dealing) == "The cards have already been dealt."
  })
}

test "the deal follows the host's venue and surfer" {
  play_stacked(() => {
    crew = lined_up(["Ann", "Bo", "Cy"])
    crew.players[0].send(Server.lobby.choose_venue(crew.code, :arena))
    crew.players[0].send(Server.lobby.choose_surfer(crew.code, :big_lou))
    crew.deal()
    expect crew.sight(0).route.map(lift => lift.weight) == [17, 20, 11, 19, 14, 17, 20, 11, 19, 14]
  })
}

test "a deal from a screen that still shows the old number of bottles is refused" {
  play_stacked(() => {
    crew = lined_up(["Ann", "Bo", "Cy"])
    (ann, stale) = (crew.players[0], crew.dealing())
    ann.send(Server.lobby.choose_water(crew.code, 0))
    expect refusal(ann, stale) == "The gig has just changed. Take another look, and deal again."
    crew.deal()
    expect crew.sight(1).bottles_per_drop == 0
  })
}

test "the line can't change after the deal" {
  play_stacked(() => {
    crew = lined_up(["Ann", "Bo", "Cy"])
    (code, bo_id) = (crew.code, crew.bill().line[1].id)
    crew.deal()
    for call in [
      Server.lobby.choose_venue(code, :arena),
      Server.lobby.choose_surfer(code, :dex),
      Server.lobby.choose_water(code, 0),
      Server.lobby.add_roadie(code),
      Server.lobby.move(code, bo_id, none),
      Server.lobby.remove(code, bo_id),
      Server.lobby.call_off(code),
      Server.lobby.leave(code),
    ] {
      expect crew.players.all(it => refusal(it, call) == "The cards have already been dealt.")
    }

    expect refusal(joined("Di"), Server.lobby.join(code))
      == "The cards have been dealt, so it's too late to join."
  })
}

test "each wrong move is explained, and costs nothing" {
  play_stacked(() => {
    crew = four_friends()
    (ann, di) = (crew.players[0], crew.players[3])
    expect refusal(joined("Mal"), crew.playing(1)) == "You aren't in this gig's line."
    expect refusal(di, crew.playing(1)) == "You aren't under the surfer right now."
    expect refusal(ann, crew.playing(9)) == "That card isn't in your hand."
    ann.send(crew.playing(2))
    expect refusal(ann, crew.playing(8)) == "You've already played a card for this lift."
    expect crew.sight(0).hand == [1, 2, 5, 8] and crew.sight(3).hand == [1, 2, 4, 7, 9]

    di.send(Server.playing.announce(crew.code, 0, :tired))
    expect refusal(di, Server.playing.announce(crew.code, 0, :fresh))
      == "You can only speak once for each lift."
  })
}

test "a card from a screen that's behind isn't spent on the next attempt" {
  play_stacked(() => {
    crew = four_friends()
    late = crew.playing(9)
    crew.lift(each([5, 6, 7], [1, 1, 1]))
    expect refusal(crew.players[1], late) == "That lift is already over. Take another look."
    expect crew.sight(1).hand.has(9)
  })
}

test "three play at once, one of them from two devices, and the attempt ends once" {
  play_stacked(() => {
    crew = four_friends()
    moves = [(0, 5), (0, 8), (1, 6), (2, 7)]
    simulate(only: [], () => {
      told = tasks.map_index(moves.size, at => {
        (seat, card) = moves[at]
        refusal(crew.players[seat], Server.playing.play_card(crew.code, 0, card))
      })

      expect told.count(it => it is none) == 3
    })

    sight = crew.sight(0)
    expect sight.place == 1 and sight.lives == 3
    expect sight.figures.map(figure => figure.cards_left) == [4, 4, 4, 5]
  })
}

test "a restart in the middle of a lift gives no card back" {
  play_stacked(() => {
    crew = four_friends()
    crew.lift([1, 1, 1])
    crew.players[0].send(crew.playing(8))
    before = crew.sight(0)
    kill()
    start([])
    expect crew.sight(0) == before and before.hand == [2, 2, 5] and before.lives == 2
  })
}

test "a drop costs one life, even if the server crashes or its disk fails" {
  play_stacked(() => {
    crew = four_friends()
    for seat in 0..2 { crew.players[seat + 1].send(crew.playing(1)) }
    (ann, last_card) = (crew.players[0].with_header("idempotency-key", "last"), crew.playing(2))
    _ = simulate(() => ann.post_call(last_card))
    ann.send(last_card)
    expect crew.sight(0).lives == 2 and crew.sight(0).hand == [1, 2, 5, 8]
  })
}

test "roadies speak first, wait for the people, and carry on after a restart" {
  play_stacked(() => {
    crew = lined_up(["Ann"])
    for _ in 0..2 { crew.players[0].send(Server.lobby.add_roadie(crew.code)) }
    crew.deal()
    wait(10s)

    // Each saves three cards for heavier lifts. For this 14, Amp can spare a 7, and Fuzz a 5.
    expect crew.sight(0).figures.map(figure => figure.mood) == [none, some(:fresh), none]
    expect crew.sight(0).awaited() == [0, 1, 2]

    crew.players[0].send(crew.playing(5))
    kill()
    start([])
    wait(10s)
    expect crew.sight(0).place == 1 and crew.sight(0).awaited() == [1, 2, 0]
  })
}
