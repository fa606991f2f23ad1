// Drinking, in the game that's set out in stacked_deck.tests.
import tasks
import server/scenarios { kill, start, stored_rows, wait }
import ./covering
import ./deal { Deck }
import ./helpers { Crew, four_friends, joined, lined_up, refusal }
import ./playing
import ./stacked_deck { first_bottle_holding, play_stacked }

with scenarios

const no_water = "The crew has no water."
const already_drunk = "You've already had a bottle during this lift."

// Returns what the player is told, once it has checked that nothing was saved.
fn refused_drink(crew: Crew, seat: Int) -> Text? {
  saved = stored_rows("gigs") + stored_rows("rides")
  told = refusal(crew.players[seat], crew.drinking())
  expect stored_rows("gigs") + stored_rows("rides") == saved
  told
}

test "a drop brings water, and each carrier may drink once in each attempt" {
  play_stacked(() => {
    crew = four_friends()
    [ann, bo, cy, _] = crew.players else panic("there are four")
    expect refused_drink(crew, 0) == no_water
    crew.lift([2, 3, 8])
    expect crew.sight(0).lives == 2 and crew.sight(0).bottles_left == 2

    cy.send(crew.drinking())
    expect crew.sight(2).hand == [1, 2, 3, 7, 8] and crew.sight(2).outcomes[0].own_card == 8
    for seat in [0, 1, 3] {
      sight = crew.sight(seat)
      expect sight.sips.map(it => (it.attempt, it.seat, it.own_card)) == [(1, 2, none)]
      expect sight.figures[2].cards_left == 5 and sight.bottles_left == 1
    }

    expect refused_drink(crew, 2) == already_drunk
    cy.send(Server.playing.announce(crew.code, 1, :fresh))
    expect refused_drink(crew, 3) == "You aren't under the surfer right now."
    ann.send(crew.playing(5))
    expect refused_drink(crew, 0) == "You've already played a card for this lift."
    bo.send(crew.playing(1))
    cy.send(crew.playing(8))
    expect crew.sight(0).place == 1 and crew.sight(0).bottles_left == 1

    cy.send(crew.drinking())
    expect crew.sight(2).hand == [1, 2, 3, 4, 7]
    expect refused_drink(crew, 2) == already_drunk and refused_drink(crew, 1) == no_water
  })
}

test "a drink is refused in a card's words before the deal, for a stranger, and at the end" {
  play_stacked(() => {
    lobby = lined_up(["Ed"])
    expect refusal(lobby.players[0], Server.playing.drink(lobby.code, 0))
      == "The cards haven't been dealt yet."

    crew = four_friends()
    crew.lift([1, 1, 1])
    expect refusal(joined("Mal"), crew.drinking()) == "You aren't in this gig's line."
    crew.lift([2, 2, 2])
    crew.lift([2, 3, 3])
    expect refusal(crew.players[0], Server.playing.drink(crew.code, 3)) == "The game is over."
  })
}

test "two reach for the last bottle, one gets it, and the minute runs on" {
  play_stacked(() => {
    crew = four_friends(bottles_per_drop: 1)
    late = crew.drinking()
    crew.lift([2, 3, 8])
    expect refusal(crew.players[0], late) == "That lift is already over. Take another look."

    wait(45s)
    drinking = crew.drinking()
    told = simulate(only: [], () => tasks.map_index(2, at => refusal(crew.players[at], drinking)))
    expect told.count(it => it is none) == 1 and told.count(it => it == no_water) == 1
    hands = [0, 1].map(seat => crew.sight(seat).hand)
    expect hands
      == if told[0] is none {
        [[1, 2, 5, 8, 8], [1, 2, 6, 9]]
      } else {
        [[1, 2, 5, 8], [1, 2, 6, 8, 9]]
      }

    wait(15s)
    expect crew.players[3].send(Server.covering.stragglers(crew.code)) == [0, 1, 2]
    kill()
    start([])
    expect [0, 1].map(seat => crew.sight(seat).hand) == hands and crew.sight(0).bottles_left == 0
  })
}

test "a drink opens one bottle, even if the server crashes or its disk fails" {
  play_stacked(() => {
    crew = four_friends()
    crew.lift([2, 3, 8])
    (cy, drinking) = (crew.players[2].with_header("idempotency-key", "sip"), crew.drinking())
    _ = simulate(() => cy.post_call(drinking))
    cy.send(drinking)
    expect crew.sight(2).hand == [1, 2, 3, 7, 8] and crew.sight(2).bottles_left == 1
  })
}

test "a drink doesn't put off the roadies" {
  play_stacked(() => {
    crew = four_friends()
    crew.lift([1, 1, 1])
    crew.players[1].send(crew.stepping_away())
    wait(500ms)
    crew.players[0].send(crew.drinking())
    wait(300ms)
    expect crew.sight(0).figures[1].mood == :tired
  })
}

test "with no bottles for each drop, a drop brings none" {
  play_stacked(() => {
    crew = four_friends(bottles_per_drop: 0)
    crew.lift([2, 3, 8])
    expect crew.sight(0).bottles_left == 0 and refused_drink(crew, 0) == no_water
  })
}

// ## Roadies

fn drinkers(crew: Crew) -> List<Int> { crew.sight(0).sips.map(sip => Int(sip.seat)) }

test "a roadie waits for the people, and then drinks unless it has said that it's fresh" {
  play_stacked(() => {
    crew = four_friends()
    crew.lift([1, 1, 1])
    for seat in 1..=2 { crew.players[seat].send(crew.stepping_away()) }
    wait(30s)
    expect crew.sight(0).figures.map(it => it.mood) == [none, some(:tired), some(:fresh), none]
    expect drinkers(crew) == []
    expect refused_drink(crew, 1) == "A roadie is covering for you. Take your place back first."

    // Nobody ever finds that it has drunk and has yet to play, so nobody can come back just then.
    crew.players[0].send(crew.playing(8))
    for _ in 0..20 {
      wait(100ms)
      sight = crew.sight(0)
      expect sight.sips.is_empty() or sight.outcomes.size == 2 or sight.figures[1].has_played
    }

    expect crew.sight(0).outcomes.size == 2 and drinkers(crew) == [1]
    expect crew.sight(0).bottles_left == 1
  })
}

// Bo holds 2 3 6 9, and saves his best two for heavier lifts.
test "a roadie chooses its card after it drinks" {
  (drawn, played) = each((4, 4), (5, 5), (9, 6))
  play_stacked(() => {
    Deck.draw.answer_next(first_bottle_holding(drawn))
    crew = four_friends()
    crew.lift([1, 1, 1])
    crew.players[1].send(crew.stepping_away())
    crew.players[0].send(crew.playing(8))
    crew.players[2].send(crew.playing(7))
    wait(5s)
    expect crew.sight(1).outcomes[1].own_card == played
  })
}

type Reason = drunk | fresh | gone

test "a roadie goes without if its player has drunk or said fresh, or the last bottle has gone" {
  reason = each(Reason.all)
  play_stacked(() => {
    crew = four_friends(bottles_per_drop: if reason == :gone { 1 } else { 2 })
    [ann, bo, cy, _] = crew.players else panic("there are four")
    crew.lift([1, 1, 1])
    if reason == :drunk { bo.send(crew.drinking()) }
    if reason == :fresh { bo.send(Server.playing.announce(crew.code, 1, :fresh)) }
    bo.send(crew.stepping_away())
    wait(5s)
    ann.send(crew.drinking())
    ann.send(crew.playing(8))
    cy.send(crew.playing(7))
    wait(5s)
    expect crew.sight(0).outcomes.size == 2
    expect drinkers(crew) == if reason == :drunk { [1, 0] } else { [0] }
  })
}
