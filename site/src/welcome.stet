// What a visitor sees: a game in full swing, the rules, and the way in.
import router
import ./poster { Poster }
import ./sign_in { SignInForm }

pub view Welcome() {
  <hgroup>
    <h1>"Don't drop them. Don't overdo it."</h1>
    <p>
      if router.segments().first() == "gigs" {
        "You've been invited to a gig. Sign in, or pick a nickname, to get in line."
      } else {
        "A cooperative game of hidden effort, for up to twelve friends."
      }
    </p>
  </hgroup>
  <Poster/>
  <div class="columns">
    <div><SignInForm/></div>
    <div class="wide stack"><HowToPlay/></div>
  </div>
}

pub view HowToPlay() {
  <h2>"How to play"</h2>
  <ol class="stack">
    <li>
      <strong>"Lift in threes. "</strong>
      "The three under the surfer each play one strength card, face down. If they add up to the posted weight or more, the surfer moves one place toward the stage."
    </li>
    <li>
      <strong>"Don't fall short. "</strong>
      "A drop costs one of your three lives, and the same three have to try again."
    </li>
    <li>
      <strong>"Share the water. "</strong>
      "After a drop, the crowd throws the crew up to three bottles, as the host chose, and they keep. If you're lifting and haven't played yet, you may drink one in each try, for a new secret card from 4 to 9. Everyone sees who drank."
    </li>
    <li>
      <strong>"Don't overdo it. "</strong>
      "A spent card never comes back, and extra strength doesn't carry over. You get a card for each of your lifts, and two weak spares."
    </li>
    <li>
      <strong>"No talking numbers. "</strong>
      "Once for each lift, you may say that you're fresh or tired. You only learn whether it held, until the ending turns every card over."
    </li>
  </ol>
}
