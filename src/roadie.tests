import server/scenarios { wait }
import ../share/game { BottlesPerDrop, CrewSize, Lift, Surfer, Venue }
import ./deal { Deck, seeded_draw }
import ./helpers { Crew, Ending, four_friends, lined_up }
import ./lobby
import ./ride { Ride }
import ./stacked_deck { play_stacked, usual_draw }

// ## One choice

test "a roadie saves its best card for a heavier lift, and listens to the others" {
  hand: List<Strength> = [1, 3, 5, 9]
  route: List<Lift> = [15, 24].map(weight => Lift { weight, carriers: [0, 1, 2] })
  var dealt = Ride(route, [hand, hand, hand])
  expect card(dealt.sight(0)) == 5 and mood(dealt.sight(0)) is none

  (said, answer) = each((Mood.tired, 9), (Mood.fresh, 5))
  dealt.announce(1, said)
  expect card(dealt.sight(0)) == answer
}

test "a roadie says whether the card that it can spare is strong or weak" {
  dealt = Ride([Lift { weight: 15, carriers: [0, 1, 2] }], [[1, 2, 7], [1, 2, 4], [1, 2, 6]])
  expect mood(dealt.sight(0)) == :fresh
  expect mood(dealt.sight(1)) == :tired
  expect mood(dealt.sight(2)) is none
}

test "a roadie that covers for someone who said fresh keeps their word, if the hand allows" {
  (hand, played) =
    each<(List<Strength>, Int)>(([1, 3, 5, 9], 5), ([1, 2, 3, 9], 9), ([1, 2, 3, 4], 3))
  route: List<Lift> = [15, 24].map(weight => Lift { weight, carriers: [0, 1, 2] })
  var dealt = Ride(route, [hand, hand, hand])
  for seat in 0..3 { dealt.announce(seat, :fresh) }
  expect card(dealt.sight(0)) == played
}

// ## Many deals

fn played_by_roadies(take dealt: Ride, may_speak: Bool) -> Ride {
  while not dealt.is_over() {
    carriers = copy dealt.route[dealt.place].carriers
    for seat in carriers {
      if may_speak and mood(dealt.sight(seat)) is some(said) { dealt.announce(seat, said) }
    }

    for seat in carriers {
      if wants_water(dealt.sight(seat)) { dealt.drink(seat) }
      dealt.play(seat, card(dealt.sight(seat)) else panic("it has a card"))
    }
  }

  dealt
}

test "roadies can finish any game" (
  seed: Int,
  crew_size: CrewSize,
  venue: Venue,
  surfer: Surfer,
  bottles: BottlesPerDrop,
) {
  _ = played_by_roadies(seeded_draw(seed).deal(crew_size, venue, surfer, bottles), true)
}

test "roadies never drop a lift in which someone said fresh and nobody said tired" (
  seed: Int,
  crew_size: CrewSize,
  venue: Venue,
  surfer: Surfer,
  bottles: BottlesPerDrop,
) {
  ended = played_by_roadies(seeded_draw(seed).deal(crew_size, venue, surfer, bottles), true)
  for attempt in (ended.revealed() else panic("it has ended")).attempts {
    expect attempt.held() or attempt.moods.has(some(:tired)) or not attempt.moods.has(some(:fresh))
  }
}

// How many of 200 fixed deals a crew of roadies wins.
fn wins(
  crew_size: CrewSize,
  venue: Venue,
  surfer: Surfer,
  bottles: BottlesPerDrop,
  may_speak: Bool = true,
) -> Int {
  List
    .filled_by(200, seed => seeded_draw(seed).deal(crew_size, venue, surfer, bottles))
    .count(dealt => played_by_roadies(dealt, may_speak).lives > 0)
}

// With no water and with 2 bottles, the least wins are for three in the Basement, four in the Club
// and twelve in the Arena. The most is for four in the Club, with no water.
table Target | surfer: Surfer | least_dry: [Int; 3] | least_wet: [Int; 3] | most: Int {
  forgiving  | :pixie         | [188, 177, 192]     | [200, 194, 198]     | 200
  tight      | :dex           | [138, 104, 134]     | [181, 176, 172]     | 139
  brutal     | :big_lou       | [91, 41, 58]        | [149, 98, 107]      | 69
}

test "each surfer is as hard for roadies as the lobby says, and both words and water help" {
  target = each(Target.all)
  for (bottles, least) in [(0, target.least_dry), (2, target.least_wet)] {
    expect wins(3, :basement, target.surfer, bottles) >= least[0]
    expect wins(4, :club, target.surfer, bottles) >= least[1]
    expect wins(12, :arena, target.surfer, bottles) >= least[2]
  }

  by_bottles = [0, 1, 2, 3].map(bottles => wins(4, :club, target.surfer, bottles))
  expect wins(4, :club, target.surfer, 0, may_speak: false) < by_bottles[0] <= target.most

  // With Pixie, two bottles already win every game.
  if target != :forgiving {
    expect by_bottles[0] < by_bottles[1] < by_bottles[2] < by_bottles[3]
  }
}

// ## Whole games on the server

fn left_to_roadies(crew: Crew) -> Ending {
  for player in crew.players { player.send(crew.stepping_away()) }
  wait(1m)
  crew.ending()
}

fn cards_played(crew: Crew) -> List<List<Int>> {
  crew.ending().recap.reviews.map(review => review.efforts.map(it => Int(it.card)))
}

test "four roadies carry the surfer from the deal to the stage" with scenarios {
  play_stacked(() => {
    crew = four_friends()
    Ending { sight, recap, .. } = left_to_roadies(crew)
    expect cards_played(crew) == [[5, 3, 7], [6, 8, 7], [3, 4, 2], [9, 8, 9]]
    expect recap.reviews.map(review => review.efforts.map(it => it.mood?.name else "-").join(" "))
      == ["- tired fresh", "fresh fresh fresh", "- - -", "fresh fresh fresh"]
    expect sight.place == 4 and sight.lives == 3 and recap.wasted == 16 and recap.spent == 71
  })
}

test "four roadies take over after a drop, and the first two drink" with scenarios {
  play_stacked(() => {
    crew = four_friends()
    crew.lift([2, 3, 8])
    Ending { sight, recap, .. } = left_to_roadies(crew)
    expect cards_played(crew) == [[2, 3, 8], [8, 6, 7], [9, 3, 9], [2, 2, 5], [7, 8, 4]]
    expect recap.reviews[1].efforts.map(it => it.drawn) == [some(8), some(4), none]
    expect sight.place == 4 and sight.lives == 2 and recap.wasted == 28 and recap.spent == 83
  })
}

// Each holds 1 2 2 5 7 8, against 17, 8, 8 and 8.
test "three roadies who say that they're fresh hold the lift, and reach the stage" with scenarios {
  play_stacked(() => {
    var draw = usual_draw()
    for at in 0..4 {
      draw.for_lifts[at] = if at == 0 { [7, 7, 7] } else { [8, 2, 2] }
    }

    for seat in 0..3 { draw.spares[seat] = [1, 5] }
    Deck.draw.answer_next(draw)
    crew = lined_up(["Ann", "Bo", "Cy"])
    crew.players[0].send(Server.lobby.choose_venue(crew.code, :basement))
    crew.deal()
    for seat in 0..3 { expect crew.sight(seat).hand == [1, 2, 2, 5, 7, 8] }
    expect crew.sight(0).route.map(lift => lift.weight) == [17, 8, 8, 8]

    Ending { sight, recap, .. } = left_to_roadies(crew)
    expect recap.reviews[0].efforts.all(it => it.mood == :fresh and it.card >= 7)
    expect recap.reviews.all(review => review.held or review.efforts.any(it => it.mood != :fresh))
    expect sight.place == 4
  })
}
