// What a visitor sees: a game in full swing, the rules, and the way in.
import router
import ../../share/game { Lift }
import ../../share/sight { Figure, Sight }
import ../../src/gigs { Bill, Member }
import ./scene { Scene }
import ./sign_in { SignInForm }

pub view Welcome() {
  <hgroup>
    <h1>"Don't drop them. Don't overdo it."</h1>
    <p>
      if router.segments().first() == "gigs" {
        "You've been invited to a gig. Sign in, or pick a nickname, to get in line."
      } else {
        "A cooperative game of hidden effort, for up to twelve friends."
      }
    </p>
  </hgroup>
  <Scene bill={poster_bill()} sight={poster_sight()}/>
  <div class="columns">
    <div><SignInForm/></div>
    <div class="wide stack"><HowToPlay/></div>
  </div>
}

pub view HowToPlay() {
  <h2>"How to play"</h2>
  <ol class="stack">
    <li>
      <strong>"Lift in threes. "</strong>
      "The three under the surfer each play one strength card, face down. If they add up to the posted weight or more, the surfer moves one place toward the stage."
    </li>
    <li>
      <strong>"Don't fall short. "</strong>
      "A drop costs one of your three lives, and the same three have to try again."
    </li>
    <li>
      <strong>"Don't overdo it. "</strong>
      "A spent card never comes back, and extra strength doesn't carry over. You get a card for each of your lifts, and two weak spares."
    </li>
    <li>
      <strong>"No talking numbers. "</strong>
      "Once for each lift, you may say that you're fresh or tired. You only learn whether it held, until the ending turns every card over."
    </li>
  </ol>
}

fn poster_bill() -> Bill {
  line = ["Mia", "Theo", "Zara", "Sam", "Noor", "Kit", "Jo", "Ravi", "Bea"].map(name => Member {
    id: name,
    name,
    presence: :here,
    is_host: false,
    is_you: false,
  })

  Bill { code: "", host: "Mia", venue: :club, surfer: :pixie, line }
}

fn poster_sight() -> Sight {
  weights = [11, 16, 9, 18, 13, 20, 15]
  route =
    List.filled_by(weights.size, at => Lift { weight: weights[at], carriers: [at, at + 1, at + 2] })
  var figures = List.filled(9, Figure { cards_left: 3, has_played: false, mood: none })
  figures[3].mood = :tired
  figures[4].has_played = true
  figures[5].mood = :fresh
  Sight { seat: 0, hand: [], face_down: none, route, place: 3, lives: 3, figures, outcomes: [] }
}
