import test_tabs
import server/scenarios { wait }
import ./account { joined }
import ./helpers { four_friends, lined_up, refusal, shown }
import ./stacked_deck { play }
import ./playing

with scenarios

const too_soon = "A roadie can only cover for someone who has held up a lift for a minute."

test "after a minute, any of the crew can send a roadie, even to the host" {
  play(() => {
    crew = four_friends()
    (di, cover_ann) = (crew.players[3], Server.covering.send_roadie(crew.code, 0))
    wait(55s)
    crew.players[1].send(crew.playing(9))
    crew.players[2].send(crew.playing(8))
    expect di.send(Server.covering.stragglers(crew.code)).is_empty()
    expect refusal(di, cover_ann) == too_soon

    wait(5s)
    expect di.send(Server.covering.stragglers(crew.code)) == [0]
    for seat in [1, 3, 11] {
      expect refusal(di, Server.covering.send_roadie(crew.code, seat)) == too_soon
    }

    mal = joined("Mal")
    expect refusal(mal, Server.covering.stragglers(crew.code)) == "You aren't in this gig's line."
    expect refusal(mal, cover_ann) == "You aren't in this gig's line."
    di.send(cover_ann)
    wait(5s)
    expect crew.sight(0).place == 1

    // The next lift has a minute of its own.
    expect refusal(di, Server.covering.send_roadie(crew.code, 1)) == too_soon
  })
}

test "time in the lobby doesn't count as keeping anyone waiting" {
  play(() => {
    crew = lined_up(["Ann", "Bo", "Cy"])
    wait(10m)
    crew.deal()
    expect refusal(crew.players[0], Server.covering.send_roadie(crew.code, 1)) == too_soon
  })
}

test "someone who steps away can come back, and then has a whole minute" {
  play(() => {
    crew = four_friends()
    bo = crew.players[1]
    bo.send(Server.covering.set_away(crew.code, true))
    wait(5m)
    expect refusal(bo, crew.playing(9))
      == "A roadie is covering for you. Take your place back first."
    bo.send(Server.covering.set_away(crew.code, false))
    expect refusal(crew.players[0], Server.covering.send_roadie(crew.code, 1)) == too_soon
    bo.send(crew.playing(9))
  })
}

test "roadies finish a game that everyone has left" {
  play(() => {
    crew = four_friends()
    for player in crew.players { player.send(Server.covering.set_away(crew.code, true)) }
    wait(1m)
    expect refusal(crew.players[0], Server.covering.set_away(crew.code, false))
      == "The game is over."
  })
}

test "the page offers a roadie for just those who are late, who can then come back" with test_tabs {
  play(() => {
    crew = four_friends()
    (ann, bo) = (crew.tab(0), crew.tab(1))
    crew.players[2].send(crew.playing(7))
    expect shown(ann, ".alert p") == ""
    wait(65s)
    expect shown(ann, ".alert p") == "Bo has kept you waiting for over a minute."
    ann.click("Send a roadie to Bo")
    wait(3s)
    expect shown(ann, ".alert p") == "" and shown(ann, ".person:has(.cap) .name") == "Bo"

    bo.click("Take my place back")
    expect bo.is_enabled("Strength 9")
    wait(1s)
    bo.click("Have a roadie cover for me")
    expect bo.is_visible("A roadie is covering for you")
  })
}

test "the roadies play on while someone keeps saying that they're back" {
  play(() => {
    crew = four_friends()
    for seat in 0..3 {
      crew.players[seat].send(Server.covering.set_away(crew.code, true))
    }

    for _ in 0..20 {
      wait(500ms)
      crew.players[3].send(Server.covering.set_away(crew.code, false))
    }

    expect not crew.sight(3).outcomes.is_empty()
  })
}

test "a bystander who comes back doesn't buy a straggler another minute" {
  play(() => {
    crew = four_friends()
    wait(10m)
    for is_away in [true, false] {
      crew.players[3].send(Server.covering.set_away(crew.code, is_away))
    }

    expect refusal(crew.players[0], Server.covering.send_roadie(crew.code, 1)) is none
  })
}

type Friend = Int where 1 <= it <= 3
type Step = pause | leave(Friend) | come_back(Friend) | speak(Friend) | play(Friend)
type Steps = List<Step> where it.size <= 30

// Ann's phone is dead, so the first lift waits for her whatever Bo, Cy and Di do.
test "the minute only starts again when someone comes back who still has to play" (steps: Steps) {
  set_time_limit(2m)
  play(() => {
    crew = four_friends()
    var away = Set<Int>(), to_play = Set.of([1, 2]), waited = 0s
    for step in steps {
      match step {
        :pause => {
          wait(35s)
          waited += 35s
        }
        :leave(seat) => {
          crew.players[seat].send(Server.covering.set_away(crew.code, true))
          away.add(seat)
        }
        :come_back(seat) => {
          crew.players[seat].send(Server.covering.set_away(crew.code, false))
          if away.has(seat) and to_play.has(seat) { waited = 0s }
          away.swap_remove(seat)
        }
        :speak(seat) =>
          _ = refusal(crew.players[seat], Server.playing.announce(crew.code, 0, :fresh))
        :play(seat) => {
          if refusal(crew.players[seat], crew.playing(1)) is none { to_play.swap_remove(seat) }
        }
      }

      late = [0, 1, 2].filter(seat => seat == 0 or (to_play.has(seat) and not away.has(seat)))
      expect crew.players[3].send(Server.covering.stragglers(crew.code))
        == if waited >= 1m { late } else { [] }
    }
  })
}
