// A game that's under way, as one player sees it.
import icons { Icon }
import notices { Notices }
import ../../share/game { starting_lives }
import ../../share/sight { Sight }
import ../../src/gigs { Bill }
import ./bottle { Bottle }
import ./cover { Covered, StepAway, Stragglers }
import ./hand { Hand }
import ./pieces { MoodBadge, StrengthCard, listed, name_at }
import ./ride_notes { History, PostedWeights, TheLine }
import ./scene { Scene }

pub view RideScreen(bill: Bill, sight: Sight, may_return: Bool) {
  live is_here = bill.line[sight.seat].presence == :here

  <title>
    if sight.awaits(sight.seat) { "Your lift!" } else { "{bill.host}'s gig" }
  </title>
  <header>
    // The focus brings the game into view, wherever the player had scrolled to in the lobby.
    <hgroup tabindex="-1" autofocus>
      <h1>"Lift {sight.place + 1} of {sight.route.size}"</h1>
      <p role="status" class="news">
        match sight.outcomes.last()?.held {
          some(true) => <strong class="held">"It held! "</strong>
          some(false) => <strong class="fell">"Dropped! The same three try again. "</strong>
          none => <strong>"{bill.surfer.label} is up! "</strong>
        }
        if sight.outcomes.last()?.held == false and sight.bottles_per_drop > 0 {
          <strong class="watery">
            "The crowd threw you {sight.bottles_per_drop.with_noun("bottle", "bottles")}! "
          </strong>
        }
        "Waiting for {awaited_names(bill, sight)}."
      </p>
    </hgroup>
    <div class="supplies">
      <Lives left={sight.lives}/>
      if sight.bottles_per_drop > 0 { <Water sight={sight}/> }
    </div>
  </header>
  <div class="panels ride">
    <Scene bill={bill} sight={sight}/>
    <div class="card stack own-panel">
      <CurrentLift bill={bill} sight={sight}/>
      if @is_here {
        // The key drops a card that was picked for an earlier attempt, or before a drink moved it.
        <Hand
          key="{sight.outcomes.size} {sight.sip_of(sight.seat) is none}"
          bill={bill}
          sight={sight}
        />
      } else {
        <Covered code={bill.code} may_return={may_return}/>
      }
      // At the foot of the window, where they'd otherwise float, these could cover a card.
      <Notices class="alert danger"/>
      <Notices status class="alert"/>
    </div>
    // The buttons come before the lists, which can run off the screen.
    <div class="card stack">
      <Stragglers bill={bill}/>
      <PostedWeights sight={sight}/>
      <TheLine bill={bill} sight={sight}>
        if @is_here { <StepAway code={bill.code}/> }
      </TheLine>
      <History bill={bill} sight={sight}/>
    </div>
  </div>
}

// Roadies play last, so they aren't named while they're waiting for a person themselves.
fn awaited_names(bill: Bill, sight: Sight) -> Text {
  var awaited = sight.awaited().map(seat => bill.line[seat])
  if awaited.any(it => it.presence == :here) { awaited.retain(it => it.presence == :here) }
  listed(awaited.map(member => if member.is_you { "you" } else { member.name }))
}

view Lives(left: Int) {
  <div class="lives" role="img" aria-label="{left.with_noun("life", "lives")} left">
    for life in 0..starting_lives {
      <span class.spent={life >= left}><Icon name={icons.heart}/></span>
    }
  </div>
}

// The bottles are numbered as they're thrown, so that each new one flies in.
view Water(sight: Sight) {
  live drunk = sight.sips.size

  <div class="water">
    <div class="bottles">
      for number in @drunk..@drunk + sight.bottles_left key number {
        <span class="thrown" style.--order={number % sight.bottles_per_drop}><Bottle/></span>
      }
      if sight.bottles_left == 0 { <Bottle is_empty={true}/> }
    </div>
    <p role="status" class={if sight.bottles_left == 0 { "muted" } else { "watery" }}>
      if sight.bottles_left == 0 {
        "No water"
      } else {
        "{sight.bottles_left.with_noun("bottle", "bottles")} left"
      }
    </p>
  </div>
}

// The three cards and the weight, laid out as a sum.
view CurrentLift(bill: Bill, sight: Sight) {
  lift = sight.route.get(sight.place) else return

  <div class="sum">
    for at, seat in lift.carriers key at {
      <div class="carrier">
        if seat == sight.seat and sight.face_down is some(card) {
          <StrengthCard strength={card}/>
        } else if sight.figures[seat].has_played {
          <span class="playing-card back"><span class="sr-only">"Played: "</span></span>
        } else {
          <span class="playing-card missing"></span>
        }
        if sight.sip_of(seat) is not none {
          <span class="drank"><Bottle/><span class="sr-only">"Drank: "</span></span>
        }
        <strong>{name_at(bill, seat)}</strong>
        <MoodBadge mood={sight.figures[seat].mood}/>
      </div>
      <span class="operator" aria-hidden="true">
        if at < 2 { "+" } else { "≥" }
      </span>
    }
    <div class="target"><span class="weight">"{lift.weight}"</span><strong>"Weight"</strong></div>
  </div>
}
