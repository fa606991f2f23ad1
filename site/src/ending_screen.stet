// The ending, where the crew find out what everyone played.
import ../../share/sight { Sight }
import ../../src/gigs { Bill, EncoreOffer }
import ../../src/hosting
import ../../src/recap { Recap, Review }
import ./bottle { Bottle }
import ./pieces { MoodBadge, StrengthCard, go_to_gig, name_at }
import ./scene { Scene }
import ./scoreboard { Scoreboard }

pub view Ending(bill: Bill, sight: Sight, recap: Recap, encore: EncoreOffer?) {
  <title>"{bill.host}'s gig"</title>
  <header>
    <Headline bill={bill} sight={sight}/>
    <Encore code={bill.code} encore={encore}/>
  </header>
  <Scene bill={bill} sight={sight}/>
  <Totals recap={recap} has_water={sight.bottles_per_drop > 0}/>
  <Reviews bill={bill} reviews={recap.reviews}/>
  <Scoreboard bill={bill} tallies={recap.tallies}/>
}

view Headline(bill: Bill, sight: Sight) {
  // The focus brings the news into view, wherever the player had scrolled to.
  <hgroup tabindex="-1" autofocus>
    if sight.lives > 0 {
      <h1>"{bill.surfer.label} made the stage!"</h1>
      <p>"You finished with {sight.lives.with_noun("life", "lives")} left. Here's what it cost."</p>
    } else {
      <h1>"{bill.surfer.label} hit the floor"</h1>
      <p>
        "You were {(sight.route.size - sight.place).with_noun("lift", "lifts")} from the stage. Here's where the strength went."
      </p>
    }
  </hgroup>
}

view Encore(code: Str, encore: EncoreOffer?) {
  if encore is some(offer) and offer.refusal is some(reason) {
    <div class="closed-encore" role="status">
      <strong>"You can't join {offer.host}'s encore."</strong>
      <p class="muted">{reason}</p>
    </div>
    <button class="primary" on.click={go_to_gig(await Server.hosting.host())}>
      "Host a new gig"
    </button>
  } else {
    <button class="primary" on.click={go_to_gig(await Server.hosting.encore(code))}>
      if encore is some(offer) { "Join {offer.host}'s encore" } else { "Play an encore" }
    </button>
  }
}

view Totals(recap: Recap, has_water: Bool) {
  <dl class="stats">
    <div>
      <dt>"Wasted effort"</dt>
      <dd class="waste">"{recap.wasted}"</dd>
      <dd>"of {recap.spent} spent"</dd>
    </div>
    <div><dt>"Overdone"</dt><dd>"{recap.surplus}"</dd><dd>"above the weights"</dd></div>
    <div><dt>"In vain"</dt><dd>"{recap.lost_in_drops}"</dd><dd>"spent on drops"</dd></div>
    <div><dt>"Well spent"</dt><dd>"{recap.carried}"</dd><dd>"of weight carried"</dd></div>
    if has_water {
      <div>
        <dt>"Water left"</dt>
        <dd class="watery">{recap.unopened_bottles.with_noun("bottle", "bottles")}</dd>
        <dd>"never opened"</dd>
      </div>
    }
  </dl>
}

view Reviews(bill: Bill, reviews: [Review]) {
  live longest_bar = reviews.map(review => max(review.total, review.weight)).max() else 1

  <div class="card stack">
    <hgroup>
      <h2>"Every card, face up"</h2>
      <p>
        "The white mark is the posted weight, and whatever is striped was wasted. A drop's best adds up the strongest card that each of its three held."
      </p>
    </hgroup>
    <ol>
      for at, review in reviews key at {
        <ReviewRow bill={bill} review={review} longest_bar={@longest_bar} style.--order={at}/>
      }
    </ol>
  </div>
}

view ReviewRow(bill: Bill, review: Review, longest_bar: Int, ...li) {
  <li class="review" ...>
    <div class="efforts">
      for effort in review.efforts key effort.seat {
        <div>
          <StrengthCard strength={effort.card}/>
          <div>
            <span class="name">{name_at(bill, effort.seat)}</span> " "
            <MoodBadge mood={effort.mood}/>
          </div>
        </div>
      }
    </div>
    <div class="result">
      <p>"Lift {review.place + 1}: {review.total} against {review.weight}"</p>
      <p
        class={if not review.held { "fell" } else if review.wasted > 0 { "waste" } else { "held" }}
      >
        <strong>{verdict(review)}</strong>
      </p>
      <div class="bar" aria-hidden="true">
        <span
          class="needed"
          style.width="{100 * (review.total - review.wasted) / longest_bar}%"
        ></span>
        <span
          class="striped"
          class.fell={not review.held}
          class.waste={review.held}
          style.width="{100 * review.wasted / longest_bar}%"
        ></span>
        <span class="mark" style.left="{100 * review.weight / longest_bar}%"></span>
      </div>
    </div>
    if review.efforts.any(effort => effort.drawn is not none) {
      <div class="drinks">
        for effort in review.efforts key effort.seat {
          card = effort.drawn else continue
          <p class="watery"><Bottle/>"{name_at(bill, effort.seat)} drank and drew {card}"</p>
        }
      </div>
    }
    if review.best is some(best) {
      <p class="best muted">
        "Their best was {best}. "
        if review.is_hopeless { <span class="badge danger">"Hopeless"</span> }
      </p>
    }
  </li>
}

fn verdict(review: Review) -> Text {
  if not review.held {
    return "{review.weight - review.total} short, all {review.wasted} wasted"
  }

  if review.wasted == 0 { "Perfect!" } else { "{review.wasted} wasted" }
}
