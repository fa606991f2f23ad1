import random
import tasks
import test_tabs
import server/scenarios { kill, start, stored_rows, wait }
import ./helpers { four_friends, joined, lined_up, refusal, shown }
import ./stacked_deck { play_stacked }
import ./playing

with scenarios

const too_soon = "A roadie can only cover for someone who has held up a lift for a minute."
const already_back = "You've already come back once during this lift."

test "after a minute, any of the crew can send a roadie, even to the host" {
  play_stacked(() => {
    crew = four_friends()
    (di, cover_ann) = (crew.players[3], Server.covering.send_roadie(crew.code, 0))
    wait(55s)
    crew.players[1].send(crew.playing(9))
    crew.players[2].send(crew.playing(8))
    expect di.send(Server.covering.stragglers(crew.code)).is_empty()
    expect refusal(di, cover_ann) == too_soon

    wait(5s)
    expect di.send(Server.covering.stragglers(crew.code)) == [0]
    for seat in [1, 3, 11] {
      expect refusal(di, Server.covering.send_roadie(crew.code, seat)) == too_soon
    }

    mal = joined("Mal")
    expect refusal(mal, Server.covering.stragglers(crew.code)) == "You aren't in this gig's line."
    expect refusal(mal, cover_ann) == "You aren't in this gig's line."
    di.send(cover_ann)
    wait(5s)
    expect crew.sight(0).place == 1

    // The next lift has a minute of its own.
    expect refusal(di, Server.covering.send_roadie(crew.code, 1)) == too_soon
  })
}

test "time in the lobby doesn't count as keeping anyone waiting" {
  play_stacked(() => {
    crew = lined_up(["Ann", "Bo", "Cy"])
    wait(10m)
    crew.deal()
    expect refusal(crew.players[0], Server.covering.send_roadie(crew.code, 1)) == too_soon
  })
}

test "someone who steps away can come back, and then has a whole minute" {
  play_stacked(() => {
    crew = four_friends()
    bo = crew.players[1]
    bo.send(crew.stepping_away())
    wait(5m)
    expect refusal(bo, crew.playing(9))
      == "A roadie is covering for you. Take your place back first."
    bo.send(crew.coming_back())
    expect refusal(crew.players[0], Server.covering.send_roadie(crew.code, 1)) == too_soon
    bo.send(crew.playing(9))
  })
}

test "roadies finish a game that everyone has left" {
  play_stacked(() => {
    crew = four_friends()
    for player in crew.players { player.send(crew.stepping_away()) }
    wait(1m)
    expect refusal(crew.players[0], crew.coming_back()) == "The game is over."
  })
}

test "the page offers a roadie for just those who are late, who can then come back" with test_tabs {
  play_stacked(() => {
    crew = four_friends()
    (ann, bo) = (crew.tab(0), crew.tab(1))
    crew.players[2].send(crew.playing(7))
    expect shown(ann, ".alert p") == ""
    wait(65s)
    expect shown(ann, ".alert p") == "Bo has kept you waiting for over a minute."
    ann.click("Send a roadie to Bo")
    wait(3s)
    expect shown(ann, ".alert p") == "" and shown(ann, ".person:has(.cap) .name") == "Bo"

    bo.click("Take my place back")
    expect bo.is_enabled("Strength 9")
    wait(1s)
    bo.click("Have a roadie cover for me")
    expect bo.is_visible("A roadie is covering for you")
  })
}

test "the roadies play on while someone keeps saying that they're back" {
  play_stacked(() => {
    crew = four_friends()
    for seat in 0..3 { crew.players[seat].send(crew.stepping_away()) }
    for _ in 0..20 {
      wait(500ms)
      crew.players[3].send(crew.coming_back())
    }

    expect not crew.sight(3).outcomes.is_empty()
  })
}

test "a bystander who comes back doesn't buy a straggler another minute" {
  play_stacked(() => {
    crew = four_friends()
    wait(10m)
    crew.players[3].send(crew.stepping_away())
    crew.players[3].send(crew.coming_back())
    expect refusal(crew.players[0], Server.covering.send_roadie(crew.code, 1)) is none
  })
}

type Friend = Int where 1 <= it <= 3
type Step = pause | leave(Friend) | come_back(Friend) | speak(Friend) | play(Friend)
type Steps = List<Step> where it.size <= 30

// Ann's phone is dead, so the first lift waits for her whatever Bo, Cy and Di do.
test "the minute only starts again when someone comes back who still has to play" (steps: Steps) {
  set_time_limit(2m)
  play_stacked(() => {
    crew = four_friends()
    var away = Set<Int>(), returned = Set<Int>(), to_play = Set.of([1, 2]), waited = 0s
    for step in steps {
      match step {
        :pause => {
          wait(35s)
          waited += 35s
        }
        :leave(seat) => {
          crew.players[seat].send(crew.stepping_away())
          away.add(seat)
        }
        :come_back(seat) => {
          told = refusal(crew.players[seat], crew.coming_back())
          expect told == if away.has(seat) and returned.has(seat) { already_back } else { none }
          if away.has(seat) and not returned.has(seat) {
            if to_play.has(seat) { waited = 0s }
            away.swap_remove(seat)
            returned.add(seat)
          }
        }
        :speak(seat) =>
          _ = refusal(crew.players[seat], Server.playing.announce(crew.code, 0, :fresh))
        :play(seat) => {
          if refusal(crew.players[seat], crew.playing(1)) is none { to_play.swap_remove(seat) }
        }
      }

      late = [0, 1, 2].filter(seat => seat == 0 or (to_play.has(seat) and not away.has(seat)))
      expect crew.players[3].send(Server.covering.stragglers(crew.code))
        == if waited >= 1m { late } else { [] }
    }
  })
}

// ## One return for each attempt

test "a carrier can't stall a lift by stepping away and coming back" {
  (anns_card, cys_card, holds) = each((8, 8, true), (1, 1, false))
  play_stacked(() => {
    crew = four_friends()
    [ann, bo, cy, di] = crew.players else panic("there are four")
    wait(45s)
    bo.send(crew.stepping_away())
    bo.send(crew.coming_back())
    wait(45s)
    bo.send(crew.stepping_away())
    expect refusal(bo, crew.coming_back()) == already_back

    wait(14s)
    expect di.send(Server.covering.stragglers(crew.code)) == []
    wait(1s)
    expect di.send(Server.covering.stragglers(crew.code)) == [0, 2]

    ann.send(crew.playing(anns_card))
    cy.send(crew.playing(cys_card))
    wait(5s)
    expect crew.sight(1).outcomes.map(it => it.held) == [holds]
    bo.send(crew.coming_back())
    bo.send(crew.playing(1))
  })
}

test "a bystander has one return too, and a restart doesn't give them another" with test_tabs {
  play_stacked(() => {
    crew = four_friends()
    di = crew.players[3]
    for _ in 0..2 { di.send(crew.coming_back()) }  // She hasn't left, so these aren't returns.
    di.send(crew.stepping_away())
    di.send(crew.coming_back())
    di.send(crew.stepping_away())
    kill()
    start([])
    expect refusal(di, crew.coming_back()) == already_back

    tab = crew.tab(3)
    notice = "You can come back as soon as this lift holds or drops."
    expect tab.is_visible(notice) and not tab.is_visible("Take my place back")
    crew.lift([1, 1, 1])
    wait(2s)
    expect not tab.is_visible(notice)
    tab.click("Take my place back")
    expect tab.is_visible("Your hand")
  })
}

test "someone who is sent a second roadie can't come back or play, and trying changes nothing" {
  play_stacked(() => {
    crew = four_friends()
    (bo, di) = (crew.players[1], crew.players[3])
    wait(1m)
    di.send(Server.covering.send_roadie(crew.code, 1))
    bo.send(crew.coming_back())
    wait(1m)
    di.send(Server.covering.send_roadie(crew.code, 1))

    saved = stored_rows("gigs") + stored_rows("rides")
    expect refusal(bo, crew.coming_back()) == already_back
    for card in 1..=9 {
      expect refusal(bo, crew.playing(card))
        == "A roadie is covering for you. Take your place back first."
    }

    expect saved.size == 2 and stored_rows("gigs") + stored_rows("rides") == saved
  })
}

test "three who come back at the same moment each use up their return" {
  play_stacked(() => {
    crew = four_friends()
    simulate(only: [], () => {
      told = tasks.map_index(3, at => {
        List.filled_by(2, _ => {
          crew.players[at + 1].send(crew.stepping_away())
          refusal(crew.players[at + 1], crew.coming_back())
        })
      })

      expect told.all(it => it[0] is none and it[1] == already_back)
    })
  })
}

// People come and go, are sent roadies and play, and the roadies end some of the attempts.
test "all game long, a return is refused exactly when it's the second in its attempt" (seed: Int) {
  set_time_limit(2m)
  play_stacked(() => {
    crew = four_friends()
    var rng = random.new(seed), returns = Set<(Int, Int)>()
    while crew.page(0) is :riding(bill, sight, _) {
      seat = rng.below(4)
      (player, attempt) = (crew.players[seat], sight.outcomes.size)
      match rng.below(8) {
        0 => _ = refusal(player, crew.playing(crew.sight(seat).hand.max() else 1))
        1 => _ = refusal(player, Server.covering.send_roadie(crew.code, rng.below(4)))
        2 | 3 => player.send(crew.stepping_away())
        else => {
          is_away = bill.line[seat].presence == :away
          expect refusal(player, crew.coming_back())
            == if is_away and returns.has((seat, attempt)) { already_back } else { none }
          if is_away { returns.add((seat, attempt)) }
        }
      }

      wait(30s)  // The roadies do all that they can in this time.
    }
  })
}
