import server/scenarios { wait }
import ../share/game { BottlesPerDrop, CrewSize, Lift, Surfer, Venue }
import ./deal { Deck, seeded_draw }
import ./gigs
import ./helpers { lined_up }
import ./lobby
import ./ride { Ride }
import ./stacked_deck { play, usual_draw }

fn played_by_roadies(take dealt: Ride, may_speak: Bool) -> Ride {
  while not dealt.is_over() {
    carriers = copy dealt.route[dealt.place].carriers
    for seat in carriers {
      if may_speak and mood(dealt.sight(seat)) is some(said) { dealt.announce(seat, said) }
    }

    for seat in carriers {
      if wants_water(dealt.sight(seat)) { dealt.drink(seat) }
      dealt.play(seat, card(dealt.sight(seat)) else panic("it has a card"))
    }
  }

  dealt
}

// How many of 200 games a crew of roadies wins.
fn wins(
  crew_size: CrewSize,
  venue: Venue,
  surfer: Surfer,
  may_speak: Bool = true,
  bottles: BottlesPerDrop = 0,
) -> Int {
  List
    .filled_by(200, seed => seeded_draw(seed).deal(crew_size, venue, surfer, bottles))
    .count(dealt => played_by_roadies(dealt, may_speak).lives > 0)
}

test "a roadie saves its best card for a heavier lift, and listens to the others" {
  hand: List<Strength> = [1, 3, 5, 9]
  route: List<Lift> = [15, 24].map(weight => Lift { weight, carriers: [0, 1, 2] })
  var dealt = Ride(route, [hand, hand, hand])
  expect card(dealt.sight(0)) == 5 and mood(dealt.sight(0)) is none

  (said, answer) = each((Mood.tired, 9), (Mood.fresh, 5))
  dealt.announce(1, said)
  expect card(dealt.sight(0)) == answer
}

test "a roadie says whether the card that it can spare is strong or weak" {
  dealt = Ride([Lift { weight: 15, carriers: [0, 1, 2] }], [[1, 2, 7], [1, 2, 4], [1, 2, 6]])
  expect mood(dealt.sight(0)) == :fresh
  expect mood(dealt.sight(1)) == :tired
  expect mood(dealt.sight(2)) is none
}

test "roadies can finish any game" (
  seed: Int,
  crew_size: CrewSize,
  venue: Venue,
  surfer: Surfer,
  bottles: BottlesPerDrop,
) {
  _ = played_by_roadies(seeded_draw(seed).deal(crew_size, venue, surfer, bottles), true)
}

test "no lift is dropped by three roadies who all said that they were fresh" (
  seed: Int,
  crew_size: CrewSize,
  venue: Venue,
  surfer: Surfer,
  bottles: BottlesPerDrop,
) {
  ended = played_by_roadies(seeded_draw(seed).deal(crew_size, venue, surfer, bottles), true)
  for attempt in (ended.revealed() else panic("it has ended")).attempts {
    expect attempt.held() or attempt.moods.any(said => said != :fresh)
  }
}

test "each surfer is as hard as the lobby says, and speaking up helps" {
  expect wins(4, :club, :pixie) > 160
  expect 70 < wins(4, :club, :dex) < 140
  expect 10 < wins(4, :club, :big_lou) < 70
  expect wins(4, :club, :dex) > wins(4, :club, :dex, may_speak: false)
}

test "water is a way back, and more of it helps more" {
  won = [0, 1, 2, 3].map(bottles => wins(4, :club, :big_lou, bottles: bottles))
  expect won[0] < won[1] < won[2] < won[3]
}

// Each holds 1 2 2 5 7 8, against 17, 8, 8 and 8.
test "three roadies who say that they're fresh hold the lift, and reach the stage" with scenarios {
  play(() => {
    var draw = usual_draw()
    for at in 0..4 {
      draw.for_lifts[at] = if at == 0 { [7, 7, 7] } else { [8, 2, 2] }
    }

    for seat in 0..3 { draw.spares[seat] = [1, 5] }
    Deck.draw.answer_next(draw)
    crew = lined_up(["Ann", "Bo", "Cy"])
    crew.players[0].send(Server.lobby.choose_venue(crew.code, :basement))
    crew.deal()
    for seat in 0..3 { expect crew.sight(seat).hand == [1, 2, 2, 5, 7, 8] }
    expect crew.sight(0).route.map(lift => lift.weight) == [17, 8, 8, 8]

    for player in crew.players { player.send(crew.stepping_away()) }
    wait(1m)
    :ended(_, sight, recap, _) =
      crew.players[0].send(Server.gigs.open(crew.code)) else panic("it has ended")
    expect recap.reviews[0].efforts.all(it => it.mood == :fresh and it.card >= 7)
    expect recap.reviews.all(review => review.held or review.efforts.any(it => it.mood != :fresh))
    expect sight.place == 4
  })
}
