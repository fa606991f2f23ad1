// A game that's under way, as one player sees it.
import icons { Icon }
import ../../share/game { starting_lives }
import ../../share/sight { Sight }
import ../../src/gigs { Bill }
import ./cover { Covered, StepAway, Stragglers }
import ./hand { Hand }
import ./pieces { MoodBadge, StrengthCard, listed, name_at }
import ./ride_notes { History, PostedWeights, TheLine }
import ./scene { Scene }

pub view RideScreen(bill: Bill, sight: Sight, may_return: Bool) {
  live is_here = bill.line[sight.seat].presence == :here

  <title>
    if sight.awaits(sight.seat) { "Your lift!" } else { "{bill.host}'s gig" }
  </title>
  <header>
    <hgroup>
      <h1>"Lift {sight.place + 1} of {sight.route.size}"</h1>
      <p role="status" class="news">
        match sight.outcomes.last()?.held {
          some(true) => <strong class="held">"It held! "</strong>
          some(false) => <strong class="fell">"Dropped! The same three try again. "</strong>
          none => <strong>"{bill.surfer.label} is up! "</strong>
        }
        "Waiting for {awaited_names(bill, sight)}."
      </p>
    </hgroup>
    <Lives left={sight.lives}/>
  </header>
  <Scene bill={bill} sight={sight}/>
  <div class="panels">
    <div class="card stack">
      <CurrentLift bill={bill} sight={sight}/>
      if @is_here {
        // The key drops a card that was picked for an earlier attempt.
        <Hand key={sight.outcomes.size} bill={bill} sight={sight}/>
      } else {
        <Covered code={bill.code} may_return={may_return}/>
      }
      <Stragglers bill={bill}/>
    </div>
    <div class="card stack">
      <PostedWeights sight={sight}/>
      <TheLine bill={bill} sight={sight}/>
      <History sight={sight}/>
      if @is_here { <StepAway code={bill.code}/> }
    </div>
  </div>
}

// Roadies play last, so they aren't named while they're waiting for a person themselves.
fn awaited_names(bill: Bill, sight: Sight) -> Text {
  var awaited = sight.awaited().map(seat => bill.line[seat])
  if awaited.any(it => it.presence == :here) { awaited.retain(it => it.presence == :here) }
  listed(awaited.map(member => if member.is_you { "you" } else { member.name }))
}

view Lives(left: Int) {
  <div class="lives" role="img" aria-label="{left.with_noun("life", "lives")} left">
    for life in 0..starting_lives {
      <span class.spent={life >= left}><Icon name={icons.heart}/></span>
    }
  </div>
}

// The three cards and the weight, laid out as a sum.
view CurrentLift(bill: Bill, sight: Sight) {
  lift = sight.route.get(sight.place) else return

  <div class="sum">
    for at, seat in lift.carriers key at {
      <div class="carrier">
        if seat == sight.seat and sight.face_down is some(card) {
          <StrengthCard strength={card}/>
        } else if sight.figures[seat].has_played {
          <span class="playing-card back"><span class="sr-only">"Played: "</span></span>
        } else {
          <span class="playing-card missing"></span>
        }
        <strong>{name_at(bill, seat)}</strong>
        <MoodBadge mood={sight.figures[seat].mood}/>
      </div>
      <span class="operator" aria-hidden="true">
        if at < 2 { "+" } else { "≥" }
      </span>
    }
    <div class="target"><span class="weight">"{lift.weight}"</span><strong>"Weight"</strong></div>
  </div>
}
