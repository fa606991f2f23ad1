// The figures here come from the game that's set out in stacked_deck.tests.
import tasks
import server/scenarios { anonymous, kill, start, wait }
import ./helpers { Crew, four_friends, joined, lined_up, refusal }
import ./known_games {
  lose_after_a_wasteful_lift, lose_at_first_lift, lose_fifty_encores, win_with_water,
}
import ./lobby
import ./my_gigs
import ./stacked_deck { play_stacked }

with scenarios

fn records(crew: Crew) -> List<[Int; 5]> {
  List.filled_by(crew.players.size, seat => crew.record(seat))
}

test "a gig that's never dealt adds nothing, and a visitor has no record" {
  play_stacked(() => {
    crew = lined_up(["Ann"])
    expect crew.record(0) == [0, 0, 0, 0, 0]
    crew.players[0].send(Server.lobby.call_off(crew.code))
    expect crew.record(0) == [0, 0, 0, 0, 0]
    expect refusal(anonymous(), Server.my_gigs.record()) == "Please sign in."
  })
}

test "a record adds up a player's attempts in each gig, and is the same after a restart" {
  play_stacked(() => {
    crew = four_friends()
    win_with_water(crew)
    expect records(crew)
      == [[4, 3, 1, 16, 17], [4, 3, 2, 12, 16], [4, 3, 2, 24, 14], [3, 3, 1, 20, 4]]

    lose_after_a_wasteful_lift(crew.encore())
    both = records(crew)
    expect both == [[5, 4, 1, 17, 21], [8, 4, 2, 32, 62], [8, 4, 2, 43, 60], [6, 3, 1, 40, 46]]
    kill()
    start([])
    expect records(crew) == both
  })
}

test "an attempt counts only for its three carriers" {
  play_stacked(() => {
    crew = four_friends()
    lose_at_first_lift(crew)
    expect records(crew) == [[3, 0, 0, 5, 17], [3, 0, 0, 6, 17], [3, 0, 0, 6, 17], [0, 0, 0, 0, 0]]
    expect joined("Mal").send(Server.my_gigs.record()) == Record {}
  })
}

test "each gig counts the seat that the player had in it" {
  play_stacked(() => {
    crew = four_friends()
    lose_at_first_lift(crew)
    lose_at_first_lift(Crew { ..crew, players: crew.players.reversed() }.encore())
    expect records(crew)
      == [[3, 0, 0, 5, 17], [6, 0, 0, 12, 34], [6, 0, 0, 12, 34], [3, 0, 0, 5, 17]]
  })
}

test "an attempt counts once it ends, but its waste and whether it was perfect wait for the ending" {
  play_stacked(() => {
    crew = four_friends()
    crew.players[0].send(crew.playing(5))
    crew.players[1].send(crew.playing(6))
    expect crew.record(1) == [0, 0, 0, 0, 0]
    crew.players[2].send(crew.playing(3))
    expect crew.record(1) == [1, 1, 0, 6, 0]
    crew.lift([1, 1, 1])
    crew.lift([2, 7, 7])
    expect crew.players[1].send(Server.my_gigs.record())
      == Record { attempts: 3, held: 1, spent: 9, unrevealed: 3 }

    crew.lift([3, 2, 9])
    expect crew.players[1].send(Server.my_gigs.record())
      == Record { attempts: 4, held: 1, perfect: 1, spent: 12, wasted: 33 }
  })
}

test "an attempt counts once, though its cards race, are sent twice, or meet a crash" {
  play_stacked(() => {
    crew = four_friends()
    crew.lift([1, 1, 1])
    crew.lift([2, 2, 2])
    (anns, others) = (crew.playing(2), crew.playing(3))
    crew.players[0].send(anns)
    _ = simulate(() => tasks.map_index(4, at => crew.players[1 + at % 2].post_call(others)))
    for seat in 1..=2 { _ = refusal(crew.players[seat], others) }
    expect records(crew) == [[3, 0, 0, 5, 17], [3, 0, 0, 6, 17], [3, 0, 0, 6, 17], [0, 0, 0, 0, 0]]
  })
}

test "what a covering roadie plays counts as its player's" {
  play_stacked(() => {
    crew = four_friends()
    for player in crew.players { player.send(crew.stepping_away()) }
    wait(2m)
    recap = crew.ending().recap
    for seat in 0..4 {
      own = recap.reviews.filter(review => review.efforts.any(it => it.seat == seat))
      expect not own.is_empty()
      expect crew.record(seat) == [
        own.size,
        own.count(it => it.held),
        own.count(it => it.total == it.weight),
        recap.tallies[seat].played.sum(),
        own.sum(it => it.wasted),
      ]
    }
  })
}

test "a gig that's too old to be listed still counts" {
  set_time_limit(2m)
  play_stacked(() => {
    crew = four_friends()
    win_with_water(crew)
    lose_fifty_encores(crew)
    expect crew.players[0].send(Server.my_gigs.list()).all(it => it.code != crew.code)
    expect crew.record(0) == [154, 3, 1, 266, 867] and crew.record(3) == [3, 3, 1, 20, 4]
  })
}
