// Each of these plays a scene in two worlds that differ only in hidden cards. Then those who
// mustn't know make every call that the server has, and it fails if any reply to them differs.
import server/scenarios { anonymous, wait }
import server/two_worlds { Worlds }
import ../share/game { Strength }
import ./covering
import ./deal { Deck, Draw }
import ./helpers { Crew, four_friends, joined, lined_up, refusal }
import ./gigs
import ./lobby
import ./playing
import ./stacked_deck { first_bottle_holding, play_stacked, usual_draw }

with scenarios

const names = ["Ann", "Bo", "Cy", "Di", "Ed", "Flo", "Gus", "Hal", "Ida", "Jo", "Kit", "Lee"]

// Deals the usual cards in one world, and `other` in the second. Only `viewer` mustn't tell which.
fn deal_either(edit worlds: Worlds, crew: Crew, viewer: Int, other: Draw) {
  (host, dealing) = (crew.players[0], crew.dealing())
  _ = worlds.secretly_either(
    owner: crew.players[(viewer + 1) % crew.players.size],
    outsiders: [crew.players[viewer]],
    () => host.post_call(dealing),
    () => {
      Deck.draw.answer_next(other)
      host.post_call(dealing)
    },
  )
}

// Looks at everything, and tries each card or drink that would be refused. The calls that
// two_worlds makes up seldom get as far as those refusals, since they have to name the right
// attempt.
fn pry(crew: Crew, seat: Int) {
  (player, sight) = (crew.players[seat], crew.sight(seat))
  _ = player.send(Server.my_gigs.list())
  _ = player.send(Server.my_gigs.record())
  _ = player.send(Server.covering.stragglers(crew.code))
  if not sight.may_drink() {
    expect refusal(player, Server.playing.drink(crew.code, sight.outcomes.size)) is not none
  }

  for card in 1..=9 {
    if sight.awaits(seat) and sight.hand.has(card) { continue }
    expect refusal(player, Server.playing.play_card(crew.code, sight.outcomes.size, card))
      is not none
  }
}

// ## People

// Changes every hand but the viewer's. Two carriers trade cards, so that no weight changes.
fn other_hands(crew_size: Int, viewer: Int) -> Draw {
  var draw = usual_draw()
  for place in 0..draw.for_lifts.size {
    others = [0, 1, 2].filter(at => (place + at) % crew_size != viewer)
    draw.for_lifts[place].swap(others[0], others[1])
  }

  for seat in 0..crew_size {
    if seat != viewer { draw.spares[seat] = [3, 5] }
  }

  draw
}

test "nobody can tell what the others were dealt, whether or not they host or are lifting" {
  set_time_limit(5m)
  (crew_size, viewer) = each((3, 1), (4, 0), (4, 3), (12, 2))
  two_worlds.run(play_stacked, worlds => {
    crew = lined_up(names[..crew_size])
    deal_either(edit worlds, crew, viewer, other_hands(crew_size, viewer))
    pry(crew, viewer)
  })
}

// Only Bo's card differs. The lift is unfinished, or held, or was dropped.
test "nobody can tell which card someone else has played" {
  set_time_limit(5m)
  others_cards: List<(Int, Int)> = each([(0, 5)], [(0, 5), (2, 7)], [(0, 1), (2, 1)])
  two_worlds.run(play_stacked, worlds => {
    crew = four_friends()
    [ann, bo, cy, di] = crew.players else panic("there are four")
    _ = worlds.secretly_either(
      owner: bo,
      outsiders: [ann, cy, di, joined("Mal"), anonymous()],
      () => bo.post_call(crew.playing(3)),
      () => bo.post_call(crew.playing(9)),
    )

    for (seat, card) in others_cards { crew.players[seat].send(crew.playing(card)) }
  })
}

// The game in stacked_deck.tests, down to its last card. Each move is a seat, and its card in each
// world. Bo's always differ, and each lift turns out the same.
const moves: List<(Int, [Strength; 2])> = [
  (1, [1, 2]), (0, [1, 1]), (2, [1, 1]),  // dropped
  (0, [8, 8]), (1, [3, 6]), (2, [3, 3]),  // held, with nothing to spare in the first world
  (2, [2, 2]), (3, [1, 1]), (1, [2, 1]),  // dropped, which leaves the last life
  (1, [6, 9]), (2, [8, 8]), (3, [4, 4]),  // held
  (2, [7, 7]), (3, [2, 2]), (0, [5, 5]),  // held
  (1, [9, 3]), (3, [9, 9]),  // Ann's 2 would win in the first world, and lose in the second.
]

test "a played card stays secret on a retry, on the last life and on the last lift" {
  set_time_limit(5m)

  // Each case stops at a later move, and pries after those that the one before it didn't reach.
  (seen, move_count) = each((0, 5), (5, 9), (9, 10), (10, 16), (16, 17))

  // When a lift has two cards down, the third rightly tells whether they were enough.
  except: List<Str> = if move_count % 3 == 2 { ["POST /_calls/playing/play_card"] } else { [] }
  two_worlds.run(play_stacked, worlds => {
    crew = four_friends()
    [ann, bo, cy, di] = crew.players else panic("there are four")
    _ = worlds.secretly_either(
      owner: bo,
      outsiders: [ann, cy, di],
      () => bo.post_call(crew.playing(1)),
      () => bo.post_call(crew.playing(2)),
    )

    world = if crew.sight(1).face_down == 1 { 0 } else { 1 }
    for at in 1..move_count {
      (seat, cards) = moves[at]
      crew.players[seat].send(crew.playing(cards[world]))
      if at < seen { continue }
      for outsider in [0, 2, 3] { pry(crew, outsider) }
    }

    expect crew.sight(0).outcomes.map(it => it.held)
      == [false, true, false, true, true][..move_count / 3]
  }, except: except)
}

test "someone who only has the code learns nothing of a game, even once it has ended" {
  set_time_limit(5m)
  two_worlds.run(play_stacked, worlds => {
    crew = four_friends()
    _ = worlds.secretly(owner: crew.players[0], outsiders: [joined("Mal"), anonymous()], () => {
      crew.lift([1, 1, 1])
      crew.lift([2, 2, 2])
      for seat in 1..=2 { crew.players[seat].send(crew.playing(3)) }
      crew.players[0].post_call(crew.playing(5))
    })
  })
}

// ## Water

test "nobody can tell what's in a bottle, or what someone else drew from it and played" {
  set_time_limit(5m)
  move_count = each(0, 1, 3)
  two_worlds.run(play_stacked, worlds => {
    (crew, mal) = (lined_up(names[..4]), joined("Mal"))
    [ann, bo, cy, di] = crew.players else panic("there are four")
    ann.send(Server.lobby.choose_venue(crew.code, :basement))
    dealing = crew.dealing()
    _ = worlds.secretly_either(
      owner: cy,
      outsiders: [ann, bo, di, mal, anonymous()],
      () => {
        Deck.draw.answer_next(first_bottle_holding(4))
        ann.post_call(dealing)
      },
      () => {
        Deck.draw.answer_next(first_bottle_holding(9))
        ann.post_call(dealing)
      },
    )

    crew.lift([2, 3, 8])
    for outsider in [0, 1, 3] { pry(crew, outsider) }
    cy.send(crew.drinking())
    drawn = crew.sight(2).sips[0].own_card else panic("he has drunk")
    for (seat, card) in [(2, drawn), (0, 8), (1, 9)][..move_count] {
      for outsider in [0, 1, 3] { pry(crew, outsider) }
      crew.players[seat].send(crew.playing(card))
      _ = mal.send(Server.gigs.open(crew.code))
    }

    for outsider in [0, 1, 3] { pry(crew, outsider) }
  })
}

// At the second drop, the three could have lifted 15 in one world and 21 in the other, against 17.
test "nobody can tell a drop's best, or whether it was hopeless, while the game goes on" {
  set_time_limit(5m)
  two_worlds.run(play_stacked, worlds => {
    crew = four_friends()
    [ann, bo, cy, di] = crew.players else panic("there are four")
    _ = worlds.secretly_either(
      owner: bo,
      outsiders: [ann, cy, di],
      () => bo.post_call(crew.playing(9)),
      () => bo.post_call(crew.playing(3)),
    )

    for player in [ann, cy] { player.send(crew.playing(8)) }
    crew.lift([6, 7, 1])
    crew.lift([1, 1, 2])
    expect crew.sight(0).lives == 1
    for outsider in [0, 2, 3] { pry(crew, outsider) }
  })
}

// ## Roadies

fn two_friends_and_a_roadie() -> Crew {
  crew = lined_up(["Ann", "Bo"])
  crew.players[0].send(Server.lobby.add_roadie(crew.code))
  crew.players[0].send(Server.lobby.choose_venue(crew.code, :basement))
  crew
}

// A roadie's words are meant to hint at its hand. With these cards, the roadies in seats 1 and 2
// say just what they would with the usual ones, and play differently.
fn cards_with_the_same_words() -> Draw {
  var draw = usual_draw()
  draw.for_lifts[0] = [5, 5, 8]
  draw
}

// Bo leaves a roadie to cover, and Ann plays these cards. She looks between the roadies' moves too.
fn play_beside_roadies(crew: Crew, cards: [Strength]) {
  crew.players[1].send(crew.stepping_away())
  wait(2s)
  for card in cards {
    crew.players[0].send(crew.playing(card))
    for _ in 0..6 {
      wait(500ms)
      _ = crew.sight(0)
    }
  }

  expect crew.sight(0).outcomes.size == cards.size
}

test "a roadie's cards stay secret, whether they're its own or it's covering" {
  set_time_limit(5m)
  anns_cards: List<Strength> = each([], [1], [5, 4])  // no lift yet, a drop, and two that hold
  two_worlds.run(play_stacked, worlds => {
    crew = two_friends_and_a_roadie()
    deal_either(edit worlds, crew, 0, cards_with_the_same_words())
    play_beside_roadies(crew, anns_cards)
    pry(crew, 0)
  })
}

// Otherwise the test above would have no played card to hide.
test "both roadies play other cards in the second world" {
  (draw, played) = each(
    (usual_draw(), [[5, 6, 3], [8, 7, 4]]),
    (cards_with_the_same_words(), [[5, 8, 3], [9, 8, 4]]),
  )
  play_stacked(() => {
    crew = two_friends_and_a_roadie()
    Deck.draw.answer_next(draw)
    crew.deal()
    play_beside_roadies(crew, [5, 4])
    crew.players[0].send(crew.stepping_away())
    wait(1m)
    recap = crew.ending().recap
    for at, cards in played {
      expect recap.reviews[at].efforts.map(it => Int(it.card)) == cards
    }
  })
}

// Bo's roadie draws an 8 and plays a 6 in one world. In the other, it draws a 4 and plays that.
test "a roadie gives away nothing of the card that it draws" {
  set_time_limit(5m)
  two_worlds.run(play_stacked, worlds => {
    crew = lined_up(names[..4])
    crew.players[0].send(Server.lobby.choose_venue(crew.code, :basement))
    deal_either(edit worlds, crew, 0, first_bottle_holding(4))
    crew.lift([1, 1, 1])
    crew.players[1].send(crew.stepping_away())
    crew.players[0].send(crew.playing(8))
    crew.players[2].send(crew.playing(7))
    for _ in 0..6 {
      wait(500ms)
      _ = crew.sight(0)
    }

    expect crew.sight(0).place == 1 and crew.sight(0).sips.size == 1
    pry(crew, 0)
  })
}
