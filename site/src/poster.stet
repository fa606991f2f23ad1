// A made-up game in full swing, for the screens that have no real one to show.
import ../../share/game { Lift }
import ../../share/sight { Figure, Sight }
import ../../src/gigs { Bill, Member }
import ./scene { Scene }

pub view Poster() { <Scene bill={poster_bill()} sight={poster_sight()}/> }

fn poster_bill() -> Bill {
  line = ["Mia", "Theo", "Zara", "Sam", "Noor", "Kit", "Jo", "Ravi", "Bea"].map(name => Member {
    id: name,
    name,
    presence: :here,
    is_host: false,
    is_you: false,
  })

  Bill { code: "", host: "Mia", venue: :club, surfer: :pixie, bottles_per_drop: 0, line }
}

fn poster_sight() -> Sight {
  weights = [11, 16, 9, 18, 13, 20, 15]
  route =
    List.filled_by(weights.size, at => Lift { weight: weights[at], carriers: [at, at + 1, at + 2] })
  var figures = List.filled(9, Figure { cards_left: 3, has_played: false, mood: none })
  figures[3].mood = :tired
  figures[4].has_played = true
  figures[5].mood = :fresh
  Sight {
    seat: 0,
    hand: [],
    face_down: none,
    route,
    place: 3,
    lives: 3,
    figures,
    outcomes: [],
    bottles_per_drop: 0,
    bottles_left: 0,
    sips: [],
  }
}
